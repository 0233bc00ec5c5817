// The first screen after signing in: the day's work for a keeper, and a neighbor's own eggs.
import icons { Icon }
import locale
import ../../src/account
import ../../src/clutches { Summary }
import ../../src/requests { ShownRequest }
import ./clock
import ./clutch_card { ClutchSection }
import ./egg_art { EggRow }
import ./keeper_home { KeeperHome }
import ./layout { Shell }
import ./request_list { RequestSection }

view HomeScreen() at "/" in Shell {
  live name = await Server.account.my_name()
  live is_keeper = await Server.account.is_keeper()
  live listed = await Server.clutches.list()
  live asked = await Server.requests.list()

  <header>
    <hgroup>
      <h1>"Hello, {@name}"</h1>
      <p>{locale.date(clock.today, :full)}</p>
    </hgroup>
    if @is_keeper {
      <div class="row">
        <a class="button" href="/book"><Icon name={icons.calendar_plus}/>"Book a place"</a>
        <a class="button primary" href="/set-eggs"><Icon name={icons.plus}/>"Set eggs"</a>
      </div>
    } else {
      <a class="button primary" href="/ask"><Icon name={icons.plus}/>"Ask for a place"</a>
    }
  </header>
  if @is_keeper {
    <KeeperHome listed={@listed} asked={@asked}/>
  } else {
    <div class="reading stack roomy"><NeighborHome listed={@listed} asked={@asked}/></div>
  }
}

view NeighborHome(listed: List<Summary>, asked: List<ShownRequest>) {
  if listed.is_empty() and asked.is_empty() {
    <div class="empty">
      <EggRow fates={[:developing, :developing, :hatched]}/>
      <p>"You have no eggs in an incubator right now."</p>
      <p>"Ask for a place, bring them over, and follow them here until they hatch."</p>
    </div>
  }
  <ClutchSection
    heading="Bills to settle"
    clutches={listed.filter(clutch => clutch.stage is :billed | :accepted)}
  />
  <ClutchSection
    heading="In the incubator"
    clutches={listed.filter(clutch => clutch.stage is :incubating)}
  />
  <RequestSection heading="Your requests" listed={asked}/>
  <ClutchSection heading="Past hatches" clutches={listed.filter(clutch => clutch.stage is :paid)}/>
}
