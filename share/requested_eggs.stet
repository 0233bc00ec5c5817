// The part of a request that the keeper has to have seen before she books or sets it.
import ./birds { Bird }
import ./fates { EggCount }

pub data RequestedEggs { bird: Bird, count: EggCount }

pub fn RequestedEggs.describe(self) -> Text { "{@bird.label} · {@count.with_noun("egg", "eggs")}" }

// What her save is refused with if these aren't the ones that she saw.
pub fn RequestedEggs.refusal_as_changed(self) -> Text {
  "This request has just been changed to {@describe()}. Check it, and try again."
}
