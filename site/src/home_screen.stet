// The first screen after signing in.
import ../../src/account
import ../../src/clutches
import ./clutch_card { ClutchCards }
import ./layout { Shell }
import ./progress { is_incubating }

view HomeScreen() at "/" in Shell {
  live name = await Server.account.my_name()
  live listed = await Server.clutches.list()
  live incubating = @listed.filter(is_incubating)
  live finished = @listed.filter(clutch => not is_incubating(clutch))

  <h1>"Hello, {@name}"</h1>
  <section>
    <h2>"In the incubator"</h2>
    if @incubating.is_empty() {
      <p class="empty">"You have no eggs in an incubator right now."</p>
    }
    <ClutchCards clutches={@incubating}/>
  </section>
  if not @finished.is_empty() {
    <section>
      <h2>"Finished"</h2>
      <ClutchCards clutches={@finished}/>
    </section>
  }
}
