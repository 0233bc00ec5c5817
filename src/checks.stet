// Recording candlings and hatches, and mending mistakes in them.
import calls { Seen }
import server/backend { Now, Staff }
import ../share/fates { CheckKind, Fate }
import ./clutches { change_clutch, Version }
import ./incubation { Check, Note }
import ./state { State }
import ./timing { happened_at }

export mutation record(
  staff: Staff,
  now: Now,
  edit db: State,
  seen: Seen<Version>,
  kind: CheckKind,
  fates: List<Fate>,
  note: Note,
  at: Moment?,
) {
  check = Check { kind, at: happened_at(at, now), note }
  change_clutch(staff, edit db, seen, clutch => clutch.add_check(check, fates))
}

export mutation correct(
  staff: Staff,
  edit db: State,
  seen: Seen<Version>,
  index: Int,
  fates: List<Fate>,
  note: Note,
) {
  change_clutch(staff, edit db, seen, clutch => clutch.correct_check(index, fates, note))
}

export mutation undo_last(staff: Staff, edit db: State, seen: Seen<Version>) {
  change_clutch(staff, edit db, seen, clutch => clutch.undo_last_check())
}
