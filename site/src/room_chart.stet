// An incubator's coming weeks: a column for each, and under them a bar for each clutch and booking.
import locale
import ../../src/outlook { Occupant, Outlook, Week }
import ./owners { owner_label }
import ./wording { short_time }

pub view RoomChart(ahead: Outlook, capacity: Int) {
  first = ahead.weeks.first() else return
  last = ahead.weeks.last() else return

  <div class="chart">
    <p class="muted">"Fewest places free in each week"</p>
    <dl class="weeks">
      for i, week in ahead.weeks key i { <WeekColumn week={week} capacity={capacity}/> }
    </dl>
    <ul class="occupants">
      for occupant in ahead.occupants {
        <OccupantBar occupant={occupant} from={first.from} until={last.until}/>
      }
    </ul>
  </div>
}

view WeekColumn(week: Week, capacity: Int) {
  live taken = min(capacity - week.free, capacity)

  <div class.over={week.free < 0}>
    <dt>{locale.moment_date(week.from, :month_and_day)}</dt>
    <dd>
      <span class="level" style.height="{100 * @taken / capacity}%"></span>
      <strong>{week.free.abs()}</strong>
      " "
      <small>
        {if week.free < 0 { "over" } else { "free" }}
      </small>
    </dd>
  </div>
}

view OccupantBar(occupant: Occupant, from: Moment, until: Moment) {
  live use = occupant.use
  live start = percent_along(@use.from, from, until)
  live end = percent_along(@use.until, from, until)

  <li class.booked={occupant.is_booking}>
    <div class="track">
      <span style.margin-inline-start="{@start}%" style.width="{@end - @start}%"></span>
    </div>
    <a href={if occupant.is_booking { "/book/{occupant.id}" } else { "/clutches/{occupant.id}" }}>
      {occupant.label}
    </a>
    " · {owner_label(occupant.owner)} · {@use.eggs.with_noun("egg", "eggs")} "
    <small class="muted">
      if occupant.is_booking { "Booked from {short_time(@use.from)}" } else { "Expected to stay" }
      " until {short_time(@use.until)}"
    </small>
  </li>
}

// A bar is cut off at the chart's edges.
fn percent_along(at: Moment, from: Moment, until: Moment) -> F64 {
  100.0 * ((at - from).float_seconds() / (until - from).float_seconds()).clamp(0.0, 1.0)
}
