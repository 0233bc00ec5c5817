// What the keeper has to do, and how her hatches are going.
import locale
import time { Date }
import ../../share/fates { Tally }
import ../../share/schedule { Step }
import ../../src/clutches { Summary }
import ../../src/incubators
import ../../src/outlook
import ../../src/requests { ShownBooking, ShownRequest }
import ./arrivals { ArrivalRow }
import ./booking_warnings { BookingWarnings }
import ./clock
import ./clutch_card { ClutchSection }
import ./overfill_warning { OverfillWarning }
import ./owners { owner_label }
import ./progress { is_incubating, next_step, schedule_of }
import ./request_details { live_slot }
import ./request_list { RequestSection }
import ./wording { dollars, short_date }

pub view KeeperHome(listed: List<Summary>, asked: List<ShownRequest>) {
  live incubating = listed.filter(is_incubating)
  live booked = asked.filter(request => live_slot(request) is not none)
  live places = Server.incubators.list()
  live outlooks = Server.outlook.list()

  if @places is some(places) {
    for place in places { <OverfillWarning incubator={place}/> }
  }
  if @outlooks is some(outlooks) {
    for ahead in outlooks { <BookingWarnings ahead={ahead}/> }
  }
  if listed.is_empty() { <FirstSteps/> } else { <Figures listed={listed}/> }
  <div class="columns">
    if not @incubating.is_empty() or not @booked.is_empty() {
      <Chores incubating={@incubating} booked={@booked}/>
    }
    <RequestSection
      heading="Waiting for a place"
      listed={asked.filter(request => request.refusal is none and live_slot(request) is none)}
      is_keeper={true}
    />
  </div>
  <ClutchSection
    heading="In the incubators"
    shows_owners={true}
    clutches={@incubating.sorted_by(clutch => schedule_of(clutch).date_of(:hatch))}
  />
  <RequestSection
    heading="Declined"
    listed={asked.filter(request => request.refusal is not none)}
    is_keeper={true}
  />
}

view FirstSteps() {
  <div class="card stack">
    <h2>"Getting started"</h2>
    <ol>
      <li><a href="/incubators">"Add your incubators"</a> ", with how many eggs each holds."</li>
      <li><a href="/prices">"Set your prices"</a> ", and say how to bring eggs and pay."</li>
      <li><a href="/people">"Invite your neighbors"</a> ", or give them this page's address."</li>
    </ol>
  </div>
}

view Figures(listed: List<Summary>) {
  live all_eggs = Tally(listed.flat_map(clutch => clutch.fates))
  live owed = listed.filter(clutch => clutch.stage is :accepted).sum(clutch => clutch.bill.total())

  <dl class="stats">
    <div><dt>"Eggs developing"</dt><dd>{@all_eggs.developing}</dd></div>
    <div><dt>"Chicks so far"</dt><dd>{@all_eggs.hatched}</dd></div>
    <div><dt>"Fertile eggs that hatched"</dt><dd>{hatch_rate(listed)}</dd></div>
    <div><dt>"To collect"</dt><dd>{dollars(@owed)}</dd></div>
  </dl>
}

// Only finished clutches count, since the others have had their losses but not yet their chicks.
fn hatch_rate(listed: [Summary]) -> Text {
  eggs = Tally(listed.filter(clutch => not is_incubating(clutch)).flat_map(clutch => clutch.fates))
  fertile = eggs.hatched + eggs.lost
  if fertile == 0 { "–" } else { locale.percent(F64(eggs.hatched) / F64(fertile)) }
}

type Job = check(Summary, Step) | arrival(ShownRequest, ShownBooking)

data Chore { key id: Text, job: Job, due: Date }

fn next_check(clutch: Summary, today: Date) -> Chore {
  step = next_step(clutch, today)
  Chore { id: clutch.id, job: :check(clutch, step), due: schedule_of(clutch).date_of(step) }
}

// They're in order of time, which a chore's date doesn't give.
fn arrivals_among(asked: [ShownRequest]) -> List<Chore> {
  booked = asked.filter_map(request => (request, try request.booking))
  booked.sorted_by(((_, booking)) => booking.slot.at).map(((request, booking)) => {
    Chore { id: request.id, job: :arrival(request, booking), due: clock.day_of(booking.slot.at) }
  })
}

view Chores(incubating: List<Summary>, booked: List<ShownRequest>) {
  live checks = incubating.map(clutch => next_check(clutch, clock.today))
  live chores = (@checks + arrivals_among(booked)).sorted_by(chore => chore.due)

  <section>
    <h2>"Next to do"</h2>
    <ul class="list chores">
      for chore in @chores {
        match chore.job {
          :check(clutch, step) => <CheckRow clutch={clutch} step={step} due={chore.due}/>
          :arrival(request, booking) => <ArrivalRow request={request} booking={booking}>
            <DueBadge due={chore.due}/>
          </ArrivalRow>
        }
      }
    </ul>
  </section>
}

view CheckRow(clutch: Summary, step: Step, due: Date) {
  <li>
    <div>
      <a href="/clutches/{clutch.id}/record/{step.kind.name}">"{step.label}: {clutch.label}"</a>
      <small>"{owner_label(clutch.owner)} · {clutch.incubator}"</small>
    </div>
    <DueBadge due={due}/>
  </li>
}

view DueBadge(due: Date) {
  if due < clock.today {
    <span class="badge danger">"Since {short_date(due)}"</span>
  } else if due == clock.today {
    <span class="badge primary">"Today"</span>
  } else {
    <span class="badge">{short_date(due)}</span>
  }
}
