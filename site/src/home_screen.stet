// The first screen after signing in.
import icons { Icon }
import ../../src/account
import ../../src/clutches
import ../../src/requests
import ./clutch_card { ClutchCards }
import ./layout { Shell }
import ./progress { is_incubating }
import ./request_list { RequestList }

view HomeScreen() at "/" in Shell {
  live name = await Server.account.my_name()
  live listed = await Server.clutches.list()
  live asked = await Server.requests.list()
  live is_keeper = await Server.account.is_keeper()
  live incubating = @listed.filter(is_incubating)
  live finished = @listed.filter(clutch => not is_incubating(clutch))

  <header>
    <h1>"Hello, {@name}"</h1>
    <a class="button primary" href="/ask"><Icon name={icons.plus}/>"Ask for a place"</a>
  </header>
  if not @asked.is_empty() {
    <section>
      <h2>"Waiting for a place"</h2>
      <RequestList listed={@asked} is_keeper={@is_keeper}/>
    </section>
  }
  <section>
    <h2>"In the incubator"</h2>
    if @incubating.is_empty() {
      <p class="empty">"You have no eggs in an incubator right now."</p>
    }
    <ClutchCards clutches={@incubating}/>
  </section>
  if not @finished.is_empty() {
    <section>
      <h2>"Finished"</h2>
      <ClutchCards clutches={@finished}/>
    </section>
  }
}
