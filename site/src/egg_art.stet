// An egg as it looks over the candling light, or the chick that came out of it. Each fate has its
// own shape as well as its own color.
import ../../share/fates { Fate, Tally }
import ./wording { describe_tally }

pub view EggArt(fate: Fate) {
  <svg class="egg {fate.name}" viewBox="0 0 40 48" aria-hidden="true">
    if fate is not :hatched {
      <path class="eggshell" d="M20 3C11 3 4 18 4 29a16 16 0 0 0 32 0C36 18 29 3 20 3Z"/>
    }
    match fate {
      :developing => {
        <circle class="glow" cx="20" cy="28" r="11.5"/>
        <path class="embryo" d="M22 21a7 7 0 1 0 3 11c-3 1-5-1-3-3a4 4 0 0 0 0-8Z"/>
      }
      :infertile => <circle class="yolk" cx="20" cy="29" r="7.5"/>
      :lost => <ellipse class="blood-ring" cx="20" cy="28" rx="9" ry="7.5"/>
      :hatched => {
        <path
          class="down"
          d="M20 8q-4-4-2-6 2 1 2 4 2-4 5-3-1 3-4 5a14 14 0 0 1 13 14v10H6V22A14 14 0 0 1 20 8Z"
        />
        <circle class="eye" cx="14.5" cy="18" r="1.7"/>
        <circle class="eye" cx="25.5" cy="18" r="1.7"/>
        <path class="beak" d="m16.5 22 3.5-2.5 3.5 2.5-3.5 3.5Z"/>
        <path class="eggshell" d="m4 28 5.5 5 5-4.5 5.5 5 5.5-5 5 4.5 5.5-5a16 17 0 0 1-32 0Z"/>
      }
    }
  </svg>
}

// A whole clutch at a glance.
pub view EggRow(fates: List<Fate>) {
  <div class="egg-row" role="img" aria-label={describe_tally(Tally(fates))}>
    for i, fate in fates key i { <EggArt fate={fate}/> }
  </div>
}
