// Recording candlings and hatches, and mending mistakes in them.
import calls { Seen }
import server/backend { Now, Staff }
import ../share/fates { CheckKind, Fate }
import ./clutches { change_clutch, changeable, changes_only, Version }
import ./incubation { Check, Note }
import ./roles
import ./state { State }
import ./timing { happened_at }

export mutation record(
  staff: Staff,
  now: Now,
  edit db: State,
  seen: Seen<Version>,
  kind: CheckKind,
  fates: List<Fate>,
  note: Note,
  at: Moment?,
) {
  spec entered = Check { kind, at: timing.saved_time(at, now), note }
  claim if roles.is_keeper(staff.role) {
    succeeds
      == (changeable(old db, seen.value) is some(was)
        and timing.is_recent(at, now)
        and was.can_add(entered, fates))
  }

  claim if succeeds {
    changes_only(old db, db, seen.value.id, (was, saved) => saved.has_added(was, entered, fates))
  }

  check = Check { kind, at: happened_at(at, now), note }
  change_clutch(staff, edit db, seen, clutch => clutch.add_check(check, fates))
}

export mutation correct(
  staff: Staff,
  edit db: State,
  seen: Seen<Version>,
  index: Int,
  fates: List<Fate>,
  note: Note,
) {
  claim if roles.is_keeper(staff.role) {
    succeeds == (changeable(old db, seen.value) is some(was) and was.can_correct(index, fates))
  }

  claim if succeeds {
    changes_only(
      old db,
      db,
      seen.value.id,
      (was, saved) => saved.has_corrected(was, index, fates, note),
    )
  }

  change_clutch(staff, edit db, seen, clutch => clutch.correct_check(index, fates, note))
}

export mutation undo_last(staff: Staff, edit db: State, seen: Seen<Version>) {
  claim if roles.is_keeper(staff.role) {
    succeeds == (changeable(old db, seen.value) is some(was) and was.checks.size > 0)
  }

  claim if succeeds {
    changes_only(old db, db, seen.value.id, (was, saved) => saved.has_undone_check(was))
  }

  change_clutch(staff, edit db, seen, clutch => clutch.undo_last_check())
}
