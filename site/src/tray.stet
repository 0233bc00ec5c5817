// A clutch's eggs, with the numbers that the keeper pencils on their shells.
import editing { Draft }
import ../../share/fates { CheckKind, Fate, Tally }
import ../../src/clutches { ShownEgg }
import ./egg_art { EggArt }

pub view Tray(eggs: List<ShownEgg>) {
  <ol class="tray">
    for i, egg in eggs key i {
      <li class="cup" class.waived={egg.is_waived}>
        <span class="egg-number">{i + 1}</span>
        <EggArt fate={egg.fate}/>
        <span class="fate">
          {egg.fate.label()}
          if egg.is_waived { ", no fee" }
        </span>
      </li>
    }
  </ol>
}

pub view Counts(tally: Tally) {
  <dl class="tally">
    for fate in Fate.all {
      <div class.muted={tally.count(fate) == 0}>
        <dt>{fate.label()}</dt><dd>{tally.count(fate)}</dd>
      </div>
    }
  </dl>
}

// What the keeper says of one egg. The key lets someone else's change to another egg come in beside
// it.
pub data Mark { key position: Int, fate: Fate }

pub fn unchanged_marks(eggs: [ShownEgg]) -> List<Mark> {
  List.filled_by(eggs.size, position => Mark { position, fate: eggs[position].fate })
}

// `correcting` is the index of the check that's being corrected, or none for a new one.
fn is_open(egg: ShownEgg, correcting: Int?) -> Bool {
  egg.found_by is none or egg.found_by == correcting
}

pub fn marked_fates(eggs: [ShownEgg], marks: [Mark], correcting: Int?) -> List<Fate> {
  List.filled_by(eggs.size, i => {
    if is_open(eggs[i], correcting) { marks[i].fate } else { eggs[i].fate }
  })
}

// The keeper picks a fate, and then taps each egg that it applies to.
pub view MarkingTray(
  eggs: List<ShownEgg>,
  kind: CheckKind,
  edit marks: Draft<List<Mark>>,
  correcting: Int? = none,
) {
  var brush = if kind is :hatch { Fate.hatched } else { Fate.infertile }
  live marked = marked_fates(eggs, @marks.value() else panic("every egg has a mark"), correcting)

  fn mark_the_rest() {
    for i, fate in copy @marked {
      if fate is :developing { @marks[i].fate.set(@brush) }
    }
  }

  <div class="row">
    <span>"Tap each egg that's"</span>
    <div class="segmented" role="group" aria-label="What to mark eggs as">
      for fate in Fate.all if fate is not :developing and kind.can_find(fate) {
        <button type="button" aria-pressed={fate == @brush} on.click={@brush = fate}>
          {fate.label()}
        </button>
      }
    </div>
    <button type="button" class="ghost end" on.click={mark_the_rest()}>"Mark all the rest"</button>
  </div>
  <div class="tray">
    for i, fate in @marked key i {
      <button
        type="button"
        class="plain cup"
        aria-label="Egg {i + 1}, {fate.name}"
        form-part={edit @marks[i].fate}
        disabled={not is_open(eggs[i], correcting)}
        on.click={@marks[i].fate.set(if fate == @brush { :developing } else { @brush })}
      >
        <span class="egg-number">{i + 1}</span>
        <EggArt fate={fate}/>
        <span class="fate">{fate.label()}</span>
      </button>
    }
  </div>
  <Counts tally={Tally(@marked)}/>
  if @marked.has(:developing) {
    if kind is :hatch {
      <p class="muted">"Leave any late eggs as developing, and record them when you know."</p>
    }
  } else if eggs.any(egg => egg.fate is :developing) {
    <p class="muted">"This finishes the clutch, and its owner can then accept the bill."</p>
  }
}
