// A clutch in a list, which links to its own screen.
import ../../share/fates { Tally }
import ../../src/clutches { Summary }
import ./bill_card { StageBadge }
import ./clock
import ./egg_art { EggRow }
import ./owners { owner_label }
import ./progress { headline, is_incubating, schedule_of }
import ./wording { describe_tally, dollars, short_date }

pub view ClutchSection(heading: Str, clutches: List<Summary>, shows_owners: Bool = false) {
  if not clutches.is_empty() {
    <section>
      <h2>{heading}</h2>
      <ul class="cards">
        for clutch in clutches { <ClutchCard clutch={clutch} shows_owner={shows_owners}/> }
      </ul>
    </section>
  }
}

view ClutchCard(clutch: Summary, shows_owner: Bool) {
  live schedule = schedule_of(clutch)
  live day = @schedule.day_on(clock.today)

  <li class="card clutch">
    <hgroup>
      <h3><a href="/clutches/{clutch.id}">{clutch.label}</a></h3>
      <p>
        if shows_owner { "{owner_label(clutch.owner)} · " }
        "{clutch.bird.label} · {clutch.incubator}"
      </p>
    </hgroup>
    <EggRow fates={clutch.fates}/>
    <p class="muted counts">{describe_tally(Tally(clutch.fates))}</p>
    <div class="row outlook">
      <strong>{headline(clutch, clock.today)}</strong>
      if is_incubating(clutch) {
        <span class="muted end">{short_date(@schedule.date_of(:hatch))}</span>
      } else {
        <span class="end">{dollars(clutch.bill.total())}</span>
        <StageBadge stage={clutch.stage}/>
      }
    </div>
    if is_incubating(clutch) {
      <progress
        aria-label="Day {@day} of {clutch.bird.days}"
        max={clutch.bird.days}
        value={@day}
      ></progress>
    }
  </li>
}
