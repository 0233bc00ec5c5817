// A clutch's eggs, with the numbers that the keeper pencils on their shells.
import ../../share/fates { Fate, Tally }
import ../../src/clutches { ShownEgg }
import ./egg_art { EggArt }

pub view Tray(eggs: List<ShownEgg>) {
  <ol class="tray">
    for i, egg in eggs key i {
      <li class="cup">
        <span class="egg-number">{i + 1}</span>
        <EggArt fate={egg.fate}/>
        <span class="fate">{egg.fate.label()}</span>
      </li>
    }
  </ol>
}

pub view Counts(tally: Tally) {
  <dl class="tally">
    for fate in Fate.all {
      <div class.muted={tally.count(fate) == 0}>
        <dt>{fate.label()}</dt><dd>{tally.count(fate)}</dd>
      </div>
    }
  </dl>
}
