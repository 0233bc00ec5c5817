// What the keeper has to do, and how her hatches are going.
import locale
import time { Date }
import ../../share/fates { Tally }
import ../../share/schedule { Step }
import ../../src/clutches { Summary }
import ../../src/incubators
import ../../src/requests { ShownRequest }
import ./clock
import ./clutch_card { ClutchSection }
import ./overfill_warning { OverfillWarning }
import ./owners { owner_label }
import ./progress { is_incubating, next_step, schedule_of }
import ./request_list { RequestSection }
import ./wording { dollars, short_date }

pub view KeeperHome(listed: List<Summary>, asked: List<ShownRequest>) {
  live incubating = listed.filter(is_incubating)
  live places = Server.incubators.list()

  if @places is some(places) {
    for place in places { <OverfillWarning incubator={place}/> }
  }
  if listed.is_empty() { <FirstSteps/> } else { <Figures listed={listed}/> }
  <div class="columns">
    if not @incubating.is_empty() { <Chores incubating={@incubating}/> }
    <RequestSection
      heading="Waiting for a place"
      listed={asked.filter(request => request.refusal is none)}
      is_keeper={true}
    />
  </div>
  <ClutchSection
    heading="In the incubators"
    shows_owners={true}
    clutches={@incubating.sorted_by(clutch => schedule_of(clutch).date_of(:hatch))}
  />
  <RequestSection
    heading="Declined"
    listed={asked.filter(request => request.refusal is not none)}
    is_keeper={true}
  />
}

view FirstSteps() {
  <div class="card stack">
    <h2>"Getting started"</h2>
    <ol>
      <li><a href="/incubators">"Add your incubators"</a> ", with how many eggs each holds."</li>
      <li><a href="/prices">"Set your prices"</a> ", and say how to bring eggs and pay."</li>
      <li><a href="/people">"Invite your neighbors"</a> ", or give them this page's address."</li>
    </ol>
  </div>
}

view Figures(listed: List<Summary>) {
  live all_eggs = Tally(listed.flat_map(clutch => clutch.fates))
  live owed = listed.filter(clutch => clutch.stage is :accepted).sum(clutch => clutch.bill.total())

  <dl class="stats">
    <div><dt>"Eggs developing"</dt><dd>{@all_eggs.developing}</dd></div>
    <div><dt>"Chicks so far"</dt><dd>{@all_eggs.hatched}</dd></div>
    <div><dt>"Fertile eggs that hatched"</dt><dd>{hatch_rate(listed)}</dd></div>
    <div><dt>"To collect"</dt><dd>{dollars(@owed)}</dd></div>
  </dl>
}

// Only finished clutches count, since the others have had their losses but not yet their chicks.
fn hatch_rate(listed: [Summary]) -> Text {
  eggs = Tally(listed.filter(clutch => not is_incubating(clutch)).flat_map(clutch => clutch.fates))
  fertile = eggs.hatched + eggs.lost
  if fertile == 0 { "–" } else { locale.percent(F64(eggs.hatched) / F64(fertile)) }
}

data Chore { clutch: Summary, step: Step, due: Date }

fn Chore.new(clutch: Summary, today: Date) -> Chore {
  step = next_step(clutch, today)
  Chore { clutch, step, due: schedule_of(clutch).date_of(step) }
}

view Chores(incubating: List<Summary>) {
  live chores = incubating.map(clutch => Chore(clutch, clock.today)).sorted_by(chore => chore.due)

  <section>
    <h2>"Next to do"</h2>
    <ul class="list chores">
      for chore in @chores key chore.clutch.id {
        <li>
          <div>
            <a href="/clutches/{chore.clutch.id}/record/{chore.step.kind.name}">
              "{chore.step.label}: {chore.clutch.label}"
            </a>
            <small>"{owner_label(chore.clutch.owner)} · {chore.clutch.incubator}"</small>
          </div>
          <DueBadge due={chore.due}/>
        </li>
      }
    </ul>
  </section>
}

view DueBadge(due: Date) {
  if due < clock.today {
    <span class="badge danger">"Since {short_date(due)}"</span>
  } else if due == clock.today {
    <span class="badge primary">"Today"</span>
  } else {
    <span class="badge">{short_date(due)}</span>
  }
}
