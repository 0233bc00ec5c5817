// The part of a request that the keeper has to have seen before she books or sets it.
import ./birds { Bird }
import ./fates { EggCount }

pub data Eggs { bird: Bird, count: EggCount }

pub fn Eggs.describe(self) -> Text { "{@bird.label} · {@count.with_noun("egg", "eggs")}" }

// What she's told if these aren't the ones that she saw.
pub fn Eggs.news(self) -> Text {
  "This request has just been changed to {@describe()}. Check it, and try again."
}
