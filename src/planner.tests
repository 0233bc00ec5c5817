// A slow model of one incubator's room ahead: a wall planner with a box for each half day. It
// shares nothing with the code, and counts every box.
import server/scenarios
import ../share/birds { Bird }
import ../share/fates { Fate }
import ./account { signed_in }
import ./main { play }
import ./outlook
import ./requests { Offer }
import ./setting { Placing }
import ./yard { next_minute, over_by, wait_until, Yard }

type Few = Int where 1 <= it <= 4
type Boxes = Int where 0 <= it <= 60
type Ahead = Int where -1 <= it <= 181

// With no bird, it keeps the one that it has.
data Change { bird: Bird?, eggs: Few, is_by_keeper: Bool }

// A u8 counts round the requests or the clutches.
type Step =
  | asks(Bird, Few, Boxes)
  | books(u8, Ahead)
  | cancels(u8)
  | changes(u8, Change)
  | sets(Bird, Few, Boxes)
  | brings(u8, Few)
  | loses_one(u8)
  | resizes(Few)
  | waits(Few)
  | waits_long(Boxes)

data Sitting { id: Text, bird: Bird, set: Int, eggs: Int, developing: Int, leaves: Int }
data Asked { id: Text, bird: Bird, eggs: Few, booked: Int? = none }

data Planner {
  now: Int = 0,
  capacity: Int = 6,
  clutches: List<Sitting> = [],
  asked: List<Asked> = [],
}

// Returns the boxes that are left of its hold.
fn Planner.held(self, request: Asked) -> List<Int> {
  booked = request.booked else return []
  if @now - booked >= 2 { return [] }
  List.filled_by(2 * (request.bird.days + 3), i => booked + i).filter(box => box >= @now)
}

fn Planner.counts(self) -> List<Int> {
  var counts = List.filled(@now + 300, 0)
  for clutch in @clutches {
    for box in @now..clutch.leaves { counts[box] += clutch.developing }
  }

  for request in @asked {
    for box in @held(request) { counts[box] += request.eggs }
  }

  counts
}

fn Planner.put_off_the_overdue(edit self) {
  for edit clutch in @clutches {
    while clutch.leaves <= @now { clutch.leaves += 2 }
  }
}

// The first box in which this request's hold is over, and by how many.
fn Planner.clash(self, index: Int) -> (Int, Int)? {
  counts = @counts()
  box = try @held(@asked[index]).first_where(box => counts[box] > @capacity)
  (box, counts[box] - @capacity)
}

fn Planner.earliest(self, request: Asked) -> Int? {
  var trial = copy self
  trial.asked.retain(other => other.id != request.id)
  counts = trial.counts()
  for start in @now..=@now + 180 {
    boxes = counts[start..start + 2 * (request.bird.days + 3)]
    if boxes.all(count => count + request.eggs <= @capacity) { return start }
  }

  none
}

data Trial { yard: Yard, start: Moment, planner: Planner = Planner {} }

fn Trial.time(self, box: Int) -> Moment { @start + 12h * box }

fn Trial.book(edit self, index: Int, ahead: Int) {
  var planned = copy @planner
  planned.asked[index].booked = planned.now + ahead
  (id, at) = (copy planned.asked[index].id, @time(planned.now + ahead))
  if not 0 <= ahead <= 180 {
    expect @yard.book(id, @yard.porch, at) fails e and e.field == "at"
  } else if planned.clash(index) is some((box, over)) {
    expect @yard.book(id, @yard.porch, at) fails e
      and e.message == over_by(over, "Porch", @time(box))
  } else {
    @yard.book(id, @yard.porch, at)
    @planner = planned
  }
}

fn Trial.set(edit self, bird: Bird, eggs: Few, ago: Int, request_id: Text?) {
  var planned = copy @planner
  planned.asked.retain(request => request.id != request_id)
  set = planned.now - ago
  leaves = set + 2 * (bird.days + 2)
  planned.clutches.push(Sitting { id: "", bird, set, eggs, developing: eggs, leaves })
  planned.put_off_the_overdue()

  placing = Placing { egg_count: eggs, incubator_id: @yard.porch, at: @time(set) }
  call = if request_id is some(id) {
    Server.setting.set_requested(id, @yard.seen_eggs(id), placing)
  } else {
    Server.setting.set_eggs(@yard.ann_id, "Marans", bird, placing)
  }

  (was, counts) = (@planner.counts(), planned.counts())
  worse = List
    .filled_by(counts.size, box => box)
    .first_where(box => counts[box] > planned.capacity and counts[box] > was[box])
  if planned.clutches.sum(clutch => clutch.developing) > planned.capacity {
    expect @yard.keeper.send(call) fails e and not e.message.contains("would be")
  } else if worse is some(box) {
    expect @yard.keeper.send(call) fails e
      and e.message == over_by(counts[box] - planned.capacity, "Porch", @time(box))
  } else {
    planned.clutches[planned.clutches.size - 1].id = @yard.keeper.send(call)
    @planner = planned
  }
}

fn Trial.change(edit self, index: Int, change: Change) {
  var planned = copy @planner
  was = @planner.asked[index]
  (bird, eggs) = (change.bird else was.bird, change.eggs)
  planned.asked[index] = Asked { ..was, bird, eggs }

  (held_before, held) = (@planner.held(was), planned.held(planned.asked[index]))
  takes_more = held.any(box => eggs > was.eggs or not held_before.has(box))
  (counts_before, counts) = (@planner.counts(), planned.counts())
  worse = held.first_where(box => counts[box] > max(planned.capacity, counts_before[box]))

  offer = Offer { label: "Pekins", bird, egg_count: eggs }
  changer = if change.is_by_keeper { copy @yard.keeper } else { copy @yard.ann }
  if takes_more and not change.is_by_keeper {
    expect @yard.change(was.id, _ => offer, by: changer) fails e
      and e.message.contains("ask the keeper")
  } else if worse is some(box) {
    expect @yard.change(was.id, _ => offer, by: changer) fails e
      and e.message == over_by(counts[box] - planned.capacity, "Porch", @time(box))
  } else {
    @yard.change(was.id, _ => offer, by: changer)
    @planner = planned
  }
}

fn Trial.pass(edit self, boxes: Int) {
  @planner.now += boxes
  @planner.put_off_the_overdue()
  wait_until(@time(@planner.now))
  @yard = Yard { ..@yard, keeper: signed_in("keeper"), ann: signed_in("ann") }  // Sessions run out.
}

fn Trial.take_step(edit self, step: Step) {
  (asked, clutches) = (copy @planner.asked, copy @planner.clutches)
  match step {
    :asks(bird, eggs, ahead) if asked.size < 5 => {
      @planner.asked.push(Asked { id: @yard.ask(eggs, bird: bird), bird, eggs })
      @book(asked.size, ahead)
    }
    :books(n, ahead) if asked.size > 0 => @book(Int(n) % asked.size, ahead)
    :cancels(n) if asked.size > 0 => {
      @yard.cancel(asked[Int(n) % asked.size].id)
      @planner.asked[Int(n) % asked.size].booked = none
    }
    :changes(n, change) if asked.size > 0 => @change(Int(n) % asked.size, change)
    :sets(bird, eggs, ago) => @set(bird, eggs, ago, none)
    :brings(n, eggs) if asked.size > 0 => {
      request = asked[Int(n) % asked.size]
      @set(request.bird, eggs, 0, request.id)
    }
    :loses_one(n) if clutches.size > 0 => {
      edit clutch = @planner.clutches[Int(n) % clutches.size]
      clutch.developing -= 1
      lost = List.filled(clutch.eggs - clutch.developing, Fate.lost)
      @yard.record(clutch.id, :candling, lost + List.filled(clutch.developing, Fate.developing))
      @planner.clutches.retain(other => other.developing > 0)
    }
    :resizes(size) => {
      @yard.resize(@yard.porch, size * 2)
      @planner.capacity = size * 2
    }
    :waits(boxes) => @pass(boxes)
    :waits_long(boxes) => @pass(boxes + 1)
    else => {}
  }
}

fn Trial.compare(self) {
  Planner { now, capacity, asked, .. } = @planner
  counts = @planner.counts()
  [_, shown] = @yard.keeper.send(Server.outlook.list()) else never
  expect shown.weeks.map(week => week.free)
    == counts[now..now + 6 * 14].chunks(14).map(week => capacity - (week.max() else never))

  overs = asked.map(request => {
    (request.id, (@planner.held(request).map(box => counts[box]).max() else 0) - capacity)
  })

  expect shown.warnings.map(warning => (warning.booking.id, warning.over)).sorted()
    == overs.filter(((_, over)) => over > 0).sorted()

  for request in asked {
    offered = @yard.keeper.send(Server.outlook.openings(request.bird, request.eggs, request.id))
    expect offered[1].earliest == @planner.earliest(request).map(box => @time(box))
    saved = @yard.request(request.id)
    expect saved.offer.bird == request.bird and saved.offer.egg_count == request.eggs
    expect saved.booking.map(it => (it.slot.at, it.is_missed))
      == request.booked.map(box => (@time(box), @planner.held(request).is_empty()))
  }
}

test "the server refuses, offers and warns just as the planner does" (steps: [Step; 14])
    with scenarios {
  set_time_limit(3m)
  play(() => {
    var trial = Trial { yard: Yard(), start: next_minute() }
    for step in steps {
      trial.take_step(step)
      trial.compare()
    }
  })
}

// The runs above seldom change a request that's booked in a full incubator, so these begin there.
test "the server refuses a booked request's changes just as the planner does" (
  booked: [(Bird, Few, Boxes); 3],
  rounds: [(Step, u8, Change); 4],
) with scenarios {
  set_time_limit(3m)
  play(() => {
    var trial = Trial { yard: Yard(), start: next_minute() }
    for (bird, eggs, ahead) in booked { trial.take_step(:asks(bird, eggs, ahead)) }
    for (step, n, change) in rounds {
      trial.take_step(step)
      trial.take_step(:changes(n, change))
      trial.compare()
    }
  })
}
