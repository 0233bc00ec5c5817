// One clutch, for its owner or the keeper.
import ../../share/fates { Fate, Tally }
import ../../share/schedule { Step }
import ../../src/clutches { Summary }
import ../../src/terms
import ./bill_card { BillCard }
import ./clock
import ./clutch_actions { ClutchActions }
import ./layout { Shell }
import ./owners { owner_label }
import ./progress { headline, is_incubating, schedule_of }
import ./story { Story }
import ./tray { Counts, Tray }
import ./wording { short_date }

view ClutchScreen(id: Text) at "/clutches/{id}" in Shell {
  live clutch = await Server.clutches.get(id)
  live current_terms = await Server.terms.current()
  live summary = @clutch.summary

  <title>{@summary.label}</title>
  <header>
    <hgroup>
      <h1>{@summary.label}</h1>
      <p>"{owner_label(@summary.owner)} · {@summary.bird.label} · {@summary.incubator}"</p>
    </hgroup>
    if @clutch.may_change { <ClutchActions clutch={@clutch}/> }
  </header>
  <div class="panels">
    <div class="card stack">
      <h2 id="headline">{headline(@summary, clock.today)}</h2>
      <Tray eggs={@clutch.eggs}/>
      <Counts tally={Tally(@summary.fates)}/>
    </div>
    <aside class="stack">
      <Calendar clutch={@summary}/>
      <BillCard clutch={@clutch} how_to_pay={@current_terms.notice}/>
    </aside>
    <Story clutch={@clutch}/>
  </div>
}

view Calendar(clutch: Summary) {
  live schedule = schedule_of(clutch)
  live day = @schedule.day_on(clock.today)

  <div class="card stack calendar">
    if is_incubating(clutch) {
      <h2>"Day {@day} of {clutch.bird.days}"</h2>
      <progress aria-label="Days so far" max={clutch.bird.days} value={@day}></progress>
    } else {
      <h2>"Dates"</h2>
    }
    <dl class="lines">
      <div><dt>"Set"</dt><dd>{short_date(@schedule.set_on)}</dd></div>
      for step in Step.all if step.kind is :candling and is_incubating(clutch) {
        <div class="muted">
          <dt>{step.label}</dt><dd>"about {short_date(@schedule.date_of(step))}"</dd>
        </div>
      }
      <div>
        <dt>"Due date"</dt><dd><strong>{short_date(@schedule.date_of(:hatch))}</strong></dd>
      </div>
    </dl>
  </div>
}
