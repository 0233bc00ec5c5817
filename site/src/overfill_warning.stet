// A late move, a correction, an undo or a lower capacity can leave an incubator with too many eggs.
import ../../src/incubators { Incubator }

pub view OverfillWarning(incubator: Incubator) {
  live excess = incubator.developing - incubator.details.capacity

  if @excess > 0 {
    <p class="alert warning overfilled">
      "{incubator.details.name} has {@excess.with_noun("egg", "eggs")} too many."
    </p>
  }
}
