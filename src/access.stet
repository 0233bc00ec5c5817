// Who may see and do what. Queries and mutations get private rows from these functions, and don't
// test the user themselves. What's only for keepers takes `Staff`.
import calls
import server/backend { User }
import server/private_rows { Private }
import server/store
import ./roles
import ./state { AcceptedBill, Clutch, OwnedTable, Request, State }

// This is the only way for an export to look inside a private row, as main.stet claims.
pub fn open<T>(user: User, stored: Private<T>) -> read T? {
  from stored
  claim (result is not none) == (stored.owner == user.id or user.role >= roles.Role.keeper.rank())

  stored.read(private_rows.read_as(if roles.is_keeper(user.role) { stored.owner } else { user.id }))
}

pub data Opened<T: Owned> { id: Text, owner_id: Text, row: T }

// It's a saved row, and this user may see it.
pub spec fn is_opened<T: store.Row + Copy + Owned>(
  rows: OwnedTable<T>,
  user: User,
  opened: Opened<T>,
) -> Bool {
  rows.row(opened.id) is some(stored)
    and (stored.owner == user.id or user.role >= roles.Role.keeper.rank())
    and opened.owner_id == stored.owner
    and identical(opened.row, state.contents(stored))
}

// Someone else's row gets the same answer as one that doesn't exist.
fn find<T: store.Row + Copy + Owned>(rows: OwnedTable<T>, user: User, id: Str) -> Opened<T>? {
  stored = try rows.get(id)
  Opened { id, owner_id: stored.owner, row: try open(user, stored) }
}

// Returns the rows that this user may see, oldest first.
pub fn visible<T: store.Row + Copy + Owned>(rows: OwnedTable<T>, user: User) -> List<Opened<T>> {
  claim every opened in result { is_opened(rows, user, opened) }
  claim every id: Text {
    if rows.row(id)?.owner == user.id {
      any opened in result { opened.id == id }
    }
  }

  claim result.strictly_sorted((a, b) => a.id < b.id)
  claim if user.role >= roles.Role.keeper.rank() {
    result.size == rows.entries().size
      and every i in 0..result.size { result[i].id == rows.entries()[i].0 }
  }

  ids = if roles.is_keeper(user.role) {
    rows.all().keys()
  } else {
    rows.all_with_key(it => it.owner, user.id).keys()
  }

  prove every j in 0..ids.size {
    every i in 0..j { ids[i] < ids[j] }
  }

  found = ids.filter_map(id => find(rows, user, id))
  prove found.size == ids.size and every i in 0..ids.size { found[i].id == ids[i] }
  found
}

pub fn request(db: State, user: User, id: Str) -> Opened<Request> {
  find(db.requests, user, id)
    else fail calls.not_found("That request has been withdrawn, or its eggs have been set.")
}

pub fn clutch(db: State, user: User, id: Str) -> Opened<Clutch> {
  find(db.clutches, user, id) else fail calls.not_found("That clutch wasn't found.")
}

pub fn accepted_bill(db: State, user: User, clutch_id: Str) -> AcceptedBill? {
  find(db.bills, user, clutch_id)?.row
}

pub fn may_change_clutches(user: User) -> Bool { roles.is_keeper(user.role) }

pub fn may_mark_paid(user: User) -> Bool { roles.is_keeper(user.role) }

pub fn may_decline(user: User) -> Bool { roles.is_keeper(user.role) }

// If an owner could, being refused for lack of room would tell them of other people's eggs.
pub fn may_enlarge_booking(user: User) -> Bool { roles.is_keeper(user.role) }

pub fn may_see_addresses(user: User) -> Bool { roles.is_keeper(user.role) }

pub fn may_accept(user: User, clutch: Opened<Clutch>) -> Bool { clutch.owner_id == user.id }

// Eggs that were put back are still in an incubator, so their owner can't withdraw them.
pub fn may_remove(user: User, request: Opened<Request>) -> Bool {
  request.row.refusal is not none or (request.owner_id == user.id and request.row.was_set is none)
}
