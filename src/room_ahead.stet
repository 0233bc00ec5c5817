// How many of an incubator's places will be taken, from the present minute on.
import server/backend { Now }
import ../share/birds { Bird }

pub const one_day = 24h

// These places are free again at `until` itself.
pub data Use { eggs: Int, from: Moment, until: Moment }

pub fn Use.eggs_at(self, at: Moment) -> Int {
  // The rules and the code both call this, so only this claim would notice a mistake in it.
  claim result == if at < @from or at >= @until { 0 } else { @eggs }

  if @from <= at < @until { @eggs } else { 0 }
}

pub spec fn eggs_of(use: Use?, at: Moment) -> Int { use?.eggs_at(at) else 0 }

// Among other uses, this cancels the original.
pub fn Use.given_back(self) -> Use { Use { ..self, eggs: -@eggs } }

// The part of it that's from the present minute on.
pub fn Use.left_at(self, now: Moment) -> Use {
  // The rules and the code both call this, so only this claim would notice a mistake in it.
  claim result.until == @until and every at: Moment {
    (result.from <= at) == (@from <= at and now.round_down(1m) <= at)
  }

  claim result.eggs == @eggs

  minute = now.round_down(1m)
  Use { ..self, from: if @from < minute { minute } else { @from } }
}

// What's left of the time for which developing eggs are expected to stay.
pub fn stay(bird: Bird, set_at: Moment, eggs: Int, now: Now) -> Use {
  spec first_end = set_at.round_down(1m) + 24h * (bird.days + 2)
  claim result.eggs == eggs and result.from == now.round_down(1m)
  claim if now < first_end {
    result.until == first_end
  } else {
    now < result.until <= now + 24h and (result.until - first_end).micros() % 24h.micros() == 0
  }

  end = set_at.round_down(1m) + one_day * (bird.days + 2)
  until = if now < end { end } else { end + (now - end).round_down(one_day) + one_day }
  Use { eggs, from: now.round_down(1m), until }
}

// It's a day longer than a stay, so that eggs which come late still fit.
pub fn hold(bird: Bird, booked_for: Moment, eggs: Int) -> Use {
  claim result == Use { eggs, from: booked_for, until: booked_for + 24h * (bird.days + 3) }

  Use { eggs, from: booked_for, until: booked_for + hold_length(bird) }
}

fn hold_length(bird: Bird) -> Duration { one_day * (bird.days + 3) }

pub fn has_lapsed(booked_for: Moment, now: Moment) -> Bool {
  claim result == (now >= booked_for + 24h)

  now >= booked_for + one_day
}

// Eggs that are set at any time from their booking until it lapses need no place that it didn't
// hold.
pub proof fn late_eggs_fit(bird: Bird, booked_for: Moment, booked: Int, brought: Int, now: Now) {
  require booked_for <= now.round_down(1m) and not has_lapsed(booked_for, now)
  require 0 <= brought <= booked
  claim every at: Moment {
    stay(bird, now, brought, now).eggs_at(at) <= hold(bird, booked_for, booked).eggs_at(at)
  }
}

pub spec fn taken(uses: [Use], at: Moment) -> Int { uses.sum(use => use.eggs_at(at)) }

fn count_taken(uses: [Use], at: Moment) -> Int {
  claim result == taken(uses, at)

  uses.sum(use => use.eggs_at(at))
}

pub fn gather<T>(rows: [T], use_of: fn(T) -> Use?) -> List<Use> {
  claim every at: Moment {
    taken(result, at) == rows.sum(row => eggs_of(use_of(row), at))
  }

  var uses = List<Use>()
  for done, row in rows {
    invariant every at: Moment {
      taken(uses, at) == rows[..done].sum(seen => eggs_of(use_of(seen), at))
    }

    if use_of(row) is some(use) { uses.push(use) }
  }

  uses
}

// Returns the next time that a use begins or ends, or else `limit`.
fn next_change(uses: [Use], after: Moment, limit: Moment) -> Moment {
  require after < limit
  claim after < result <= limit
  claim every at: Moment {
    if after <= at < result { taken(uses, at) == taken(uses, after) }
  }

  var next = limit
  for done, use in uses {
    invariant after < next <= limit
    invariant every seen in uses[..done] {
      not (after < seen.from < next) and not (after < seen.until < next)
    }

    if after < use.from < next { next = use.from }
    if after < use.until < next { next = use.until }
  }

  next
}

// At this time the incubator would have that many more eggs than it holds.
pub data Excess { at: Moment, eggs: Int }

// Finds the first time `during` a use when `uses` are over the capacity, and by more than the
// `allowed` ones would be.
pub fn first_excess(uses: [Use], capacity: Int, during: Use, allowed: [Use] = []) -> Excess? {
  claim every at: Moment {
    if during.from <= at < (result?.at else during.until) {
      taken(uses, at) <= max(capacity, taken(allowed, at))
    }
  }

  claim if result is some(excess) {
    during.from <= excess.at < during.until
      and taken(uses, excess.at) > max(capacity, taken(allowed, excess.at))
      and excess.eggs == taken(uses, excess.at) - capacity
  }

  var at = during.from
  while at < during.until {
    invariant at >= during.from and every earlier: Moment {
      if during.from <= earlier < at {
        taken(uses, earlier) <= max(capacity, taken(allowed, earlier))
      }
    }

    eggs = count_taken(uses, at)
    if eggs > max(capacity, count_taken(allowed, at)) {
      return Excess { at, eggs: eggs - capacity }
    }

    at = next_change(uses, at, next_change(allowed, at, during.until))
  }

  none
}

// Finds the first time, from the start of `wanted` through `latest`, when a hold of that many eggs
// and that length would fit.
pub fn earliest_fit(uses: [Use], capacity: Int, wanted: Use, latest: Moment) -> Moment? {
  spec room_left = capacity - wanted.eggs
  require wanted.from < wanted.until
  claim if result is some(found) {
    wanted.from <= found <= latest
      and stays_within(uses, room_left, found, found + (wanted.until - wanted.from))
  }

  claim every earlier: Moment {
    if wanted.from <= earlier <= latest and (result is none or earlier < (result else latest)) {
      not stays_within(uses, room_left, earlier, earlier + (wanted.until - wanted.from))
    }
  }

  length = wanted.until - wanted.from
  var start = wanted.from, at = wanted.from
  while start <= latest {
    invariant wanted.from <= start <= at and stays_within(uses, room_left, start, at)
    invariant every earlier: Moment {
      if wanted.from <= earlier < start {
        not stays_within(uses, room_left, earlier, earlier + length)
      }
    }

    if at >= start + length { return start }
    next = next_change(uses, at, start + length)
    if count_taken(uses, at) + wanted.eggs > capacity { start = next }
    at = next
  }

  none
}

spec fn stays_within(uses: [Use], limit: Int, from: Moment, until: Moment) -> Bool {
  every at: Moment {
    if from <= at < until { taken(uses, at) <= limit }
  }
}

// Adds the uses up, into stretches that follow one another from `from` until the last use ends.
pub fn totals(uses: [Use], from: Moment) -> List<Use> {
  end = uses.map(use => use.until).max() else return []
  var stretches = List<Use>(), at = from
  while at < end {
    until = next_change(uses, at, end)
    stretches.push(Use { eggs: count_taken(uses, at), from: at, until })
    at = until
  }

  stretches
}

// The stretches are those that `totals` gave.
pub fn most_taken(stretches: [Use], from: Moment, until: Moment) -> Int {
  stretches.filter(it => it.from < until and from < it.until).map(it => it.eggs).max() else 0
}
