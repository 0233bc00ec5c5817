// What has happened to a clutch, with its eggs as they were at each check.
import locale
import ../../share/fates { Tally }
import ../../src/clutches { Detail }
import ../../src/history { Event, Happening }
import ./clock { day_of }
import ./egg_art { EggRow }
import ./progress { schedule_of }
import ./wording { describe_tally }

pub view Story(clutch: Detail) {
  live schedule = schedule_of(clutch.summary)

  <div class="stack">
    <h2>"From eggs to chicks"</h2>
    <ol class="story">
      for i, entry in clutch.events key i {
        <li class.failed={entry.what is :failed(_, _)}>
          <span class="day">"Day {@schedule.day_on(day_of(entry.at))}"</span>
          <div class="entry">
            <EventText entry={entry}>
              if clutch.may_change and entry.what is :checked(index, _) {
                <a
                  class="end"
                  href="/clutches/{clutch.version.id}/correct/{index}"
                  aria-label="Edit check {index + 1}"
                >
                  "Edit"
                </a>
              }
            </EventText>
          </div>
        </li>
      }
    </ol>
  </div>
}

view EventText(entry: Event, children: view()) {
  // Only the living are drawn, so the row gets shorter as the clutch does.
  live living = entry.fates.filter(fate => fate is :developing | :hatched)

  <div class="row">
    <strong>{title_of(entry.what)}</strong>
    <small class="muted">{locale.date_time(entry.at)}</small>
    children()
  </div>
  if not @living.is_empty() { <EggRow fates={@living}/> }
  if not entry.fates.is_empty() {
    <p class="muted counts">{describe_tally(Tally(entry.fates))}</p>
  }
  if not entry.note.is_blank() { <blockquote>{entry.note}</blockquote> }
}

fn title_of(what: Happening) -> Text {
  match what {
    :set(incubator) => "Set in {incubator}"
    :checked(_, kind) => kind.label()
    :moved(incubator) => "Moved to {incubator}"
    :failed(incubator, caught) =>
      "{incubator} failed, with {caught.with_noun("egg", "eggs")} developing"
  }
}
