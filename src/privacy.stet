// Proves that a neighbor's replies don't depend on anyone else's requests, clutches or bills. A
// booking is part of its request. Nothing calls this code. Each function asks twice, and changes
// the secret in between. Add one for each new export that a neighbor can call.
import calls { Seen }
import server/backend { Now, Tx, User }
import server/private_rows { Private }
import server/store
import ../share/money { Bill, Prices }
import ./access
import ./bills
import ./clutches
import ./requests { Offer, RequestVersion }
import ./roles { Role }
import ./state { AcceptedBill, Clutch, OwnedTable, Request, State }

// What's saved under one id. Each part may be there or not.
pub data Secret {
  id: Text,
  request: Private<Request>?,
  clutch: Private<Clutch>?,
  bill: Private<AcceptedBill>?,
  paid_at: Moment?,
}

// This doesn't call access.stet, or a mistake there would change the rule along with the code.
fn is_hidden_from(user: User, db: State, secret: Secret) -> Bool {
  user.role < Role.keeper.rank()
    and db.requests.get(secret.id)?.owner != user.id
    and db.clutches.get(secret.id)?.owner != user.id
    and secret.request?.owner != user.id
    and secret.clutch?.owner != user.id
}

fn save(edit db: State, secret: Secret) {
  Secret { id, request, clutch, bill, paid_at } = secret
  if request is some(row) { db.requests.put(id, row) } else { db.requests.remove(id) }
  if clutch is some(row) { db.clutches.put(id, row) } else { db.clutches.remove(id) }
  if bill is some(row) { db.bills.put(id, row) } else { db.bills.remove(id) }
  if paid_at is some(at) { db.payments.put(id, at) } else { db.payments.remove(id) }
}

proof fn same_rows_are_visible<T: store.Row + Copy + Owned>(
  before: OwnedTable<T>,
  after: OwnedTable<T>,
  user: User,
  id: Str,
) {
  require user.role < Role.keeper.rank()
  require after.differs_only_at(before, id)
    and before.row(id)?.owner != user.id
    and after.row(id)?.owner != user.id
  claim identical(access.visible(before, user), access.visible(after, user))

  same_members_sorted(
    access.visible(before, user),
    access.visible(after, user),
    (a, b) => a.id < b.id,
  )
}

type Outcome<T, E> = replied(T) | refused(E)

fn outcome<T, E>(call: fn() -> T fails E) -> Outcome<T, E> {
  :replied(call() catch refusal { return :refused(refusal) })
}

pub fn request_tells_nothing(
  edit db: State,
  user: User,
  secret: Secret,
  now: Now,
  id: Text,
) -> ProofOnly<Bool> fails nothing {
  claim result

  if not is_hidden_from(user, db, secret) { return proof_only(true) }
  before = outcome(() => requests.get(user, now, db, id))
  save(edit db, secret)
  after = outcome(() => requests.get(user, now, db, id))
  proof_only(identical(before, after))
}

pub fn clutch_tells_nothing(edit db: State, user: User, secret: Secret, id: Text) -> ProofOnly<Bool>
    fails nothing {
  claim result

  if not is_hidden_from(user, db, secret) { return proof_only(true) }
  before = outcome(() => clutches.get(user, db, id))
  save(edit db, secret)
  after = outcome(() => clutches.get(user, db, id))
  proof_only(identical(before, after))
}

pub fn requests_tell_nothing(
  edit db: State,
  user: User,
  secret: Secret,
  now: Now,
) -> ProofOnly<Bool> fails nothing {
  claim result

  if not is_hidden_from(user, db, secret) { return proof_only(true) }
  before = outcome(() => requests.list(user, now, db))
  spec rows_before = db.requests
  save(edit db, secret)
  proof same_rows_are_visible(rows_before, db.requests, user, secret.id)
  after = outcome(() => requests.list(user, now, db))
  proof_only(identical(before, after))
}

pub fn clutches_tell_nothing(edit db: State, user: User, secret: Secret) -> ProofOnly<Bool>
    fails nothing {
  claim result

  if not is_hidden_from(user, db, secret) { return proof_only(true) }
  before = outcome(() => clutches.list(user, db))
  spec was = db
  save(edit db, secret)
  proof same_rows_are_visible(was.clutches, db.clutches, user, secret.id)
  spec own = access.visible(db.clutches, user)
  prove every clutch in own { clutch.id != secret.id }
  prove every clutch in own {
    identical(clutches.summarize(was, user, clutch), clutches.summarize(db, user, clutch))
  }

  prove identical(
    own.map(clutch => clutches.summarize(was, user, clutch)),
    own.map(clutch => clutches.summarize(db, user, clutch)),
  )
  after = outcome(() => clutches.list(user, db))
  proof_only(identical(before, after))
}

pub fn accepting_tells_nothing(
  edit db: State,
  user: User,
  secret: Secret,
  now: Now,
  id: Text,
  seen: Seen<Bill>,
) -> ProofOnly<Bool> fails nothing {
  claim result

  if not is_hidden_from(user, db, secret) { return proof_only(true) }
  var other = copy db

  // allow(lost-edit): Only the outcomes are compared.
  save(edit other, secret)
  before = outcome(() => bills.accept(user, now, edit db, id, seen))
  after = outcome(() => bills.accept(user, now, edit other, id, seen))
  proof_only(identical(before, after))
}

pub fn withdrawing_tells_nothing(
  edit db: State,
  user: User,
  secret: Secret,
  id: Text,
) -> ProofOnly<Bool> fails nothing {
  claim result

  if not is_hidden_from(user, db, secret) { return proof_only(true) }
  var other = copy db

  // allow(lost-edit): Only the outcomes are compared.
  save(edit other, secret)
  before = outcome(() => requests.withdraw(user, edit db, id))
  after = outcome(() => requests.withdraw(user, edit other, id))
  proof_only(identical(before, after))
}

pub fn changing_tells_nothing(
  edit db: State,
  user: User,
  secret: Secret,
  now: Now,
  seen: Seen<RequestVersion>,
  offer: Offer,
) -> ProofOnly<Bool> fails nothing {
  claim result

  if not is_hidden_from(user, db, secret) { return proof_only(true) }
  var other = copy db

  // allow(lost-edit): Only the outcomes are compared.
  save(edit other, secret)
  before = outcome(() => requests.change(user, now, edit db, seen, offer))
  after = outcome(() => requests.change(user, now, edit other, seen, offer))
  proof_only(identical(before, after))
}

// A new request's id is random, so this compares only whether it's refused, and why.
pub fn asking_tells_nothing(
  edit db: State,
  edit tx: Tx,
  user: User,
  secret: Secret,
  prices: Seen<Prices>,
  offer: Offer,
) -> ProofOnly<Bool> fails nothing {
  claim result

  if not is_hidden_from(user, db, secret) { return proof_only(true) }
  var other = copy db

  // allow(lost-edit): Only the outcomes are compared.
  save(edit other, secret)
  before = outcome(() => { _ = requests.ask(user, edit db, edit tx, prices, offer) })
  after = outcome(() => { _ = requests.ask(user, edit other, edit tx, prices, offer) })
  proof_only(identical(before, after))
}
