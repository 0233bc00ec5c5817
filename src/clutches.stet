// The clutches as their owners and the keeper see them.
import calls { Seen }
import server/backend { Staff, User }
import server/private_rows { Private }
import ../share/birds { Bird }
import ../share/fates { Fate }
import ./access
import ./access { Opened }
import ./account
import ./billing
import ./history { Event }
import ./incubation { Incubation }
import ./incubators
import ./state { Clutch, State }

pub data Summary {
  key id: Text,
  label: Text,
  owner: Text,
  bird: Bird,
  set_at: Moment,
  last_checked: Moment?,
  incubator: Text,
  fates: List<Fate>,
}

// `found_by` is the index of the check that found that it had stopped developing.
pub data ShownEgg { fate: Fate, found_by: Int?, is_waived: Bool }

// The page passes this back with a change, which is refused if the clutch has changed since.
pub data Version { id: Text, revision: Int }

pub data Detail {
  version: Version,
  summary: Summary,
  eggs: List<ShownEgg>,
  events: List<Event>,
  may_change: Bool,
}

// Gives a neighbor's own clutches, or everyone's to a keeper, with the last one that was set first.
export query list(user: User, db: State) -> List<Summary> {
  summaries = access.visible(db.clutches, user).map(clutch => summarize(db, clutch))
  summaries.sorted_by(summary => summary.set_at).reversed()
}

export query get(user: User, db: State, id: Text) -> Detail {
  clutch = access.clutch(db, user, id)
  incubation = clutch.row.incubation
  failures = db.failures.all().values()
  Detail {
    version: Version { id, revision: clutch.row.revision },
    summary: summarize(db, clutch),
    eggs: incubation.eggs.map(egg => ShownEgg {
      fate: egg.fate(),
      found_by: incubation.checks.find_where(check => egg.found_at() == check.at),
      is_waived: billing.is_waived(incubation, egg, failures),
    }),
    events: history.events(db, incubation, failures),
    may_change: access.may_change(user),
  }
}

fn summarize(db: State, clutch: Opened<Clutch>) -> Summary {
  Clutch { label, bird, incubation, .. } = clutch.row
  Summary {
    id: clutch.id,
    label,
    owner: account.name_of(db, clutch.owner_id),
    bird,
    set_at: incubation.set_at,
    last_checked: incubation.checks.last()?.at,
    incubator: incubators.name_of(db, incubation.incubator_id),
    fates: incubation.eggs.map(egg => egg.fate()),
  }
}

pub fn change_clutch(
  staff: Staff,
  edit db: State,
  seen: Seen<Version>,
  change: fn(edit Incubation) fails calls.CallError,
) {
  Opened { id, owner_id, row } = access.clutch(db, User.of_staff(staff), seen.value.id)
  seen.check_unchanged(Version { id, revision: row.revision })

  var incubation = row.incubation
  change(edit incubation)
  db.clutches.put(id, Private(owner_id, Clutch { ..row, incubation, revision: row.revision + 1 }))
}
