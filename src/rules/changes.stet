// What the rules ask about a change to any table.
part of state

// No row was added, edited or removed. `all_changes` only tests the rows that were, so a test that
// always fails passes just when there are none.
fn is_unchanged<T: Copy + Owned + Equal, By: store.Indexes<Text, T>>(
  before: store.Table<Text, T, store.InMemory, By>,
  after: store.Table<Text, T, store.InMemory, By>,
) -> Bool {
  after.all_changes(before, (_, _, _) => false)
}

// A row that was there before has been edited or removed. Those are all that `all_old_rows` tests.
fn edits_or_removes<T: Copy + Owned + Equal, By: store.Indexes<Text, T>>(
  before: store.Table<Text, T, store.InMemory, By>,
  after: store.Table<Text, T, store.InMemory, By>,
) -> Bool {
  not after.all_old_rows(before, _ => false)
}

// Tests each row that was edited, as it was and as it is now. One that's added or removed passes.
fn all_edits<T: store.Row + Copy + Owned + Equal>(
  before: OwnedTable<T>,
  after: OwnedTable<T>,
  holds: fn(T, T) -> Bool,
) -> Bool {
  after.all_changes(before, (_, old_row, new_row) => {
    (some(was), some(now)) = (old_row, new_row) else return true
    holds(inside(was), inside(now))
  })
}

// A proof starts from any rows at all, so it can only show that a sound row stays sound. To a new
// release every row counts as new, so it doesn't start if one is unsound.
fn all_stay_sound<T: store.Row + Copy + Owned + Equal>(
  before: OwnedTable<T>,
  after: OwnedTable<T>,
  is_sound: fn(T) -> Bool,
) -> Bool {
  after.all_changes(before, (_, old_row, new_row) => {
    stored = new_row else return true
    is_sound(inside(stored)) or (old_row is some(was) and not is_sound(inside(was)))
  })
}

fn is_whole_minute(at: Moment) -> Bool { at.micros() % 60_000_000 == 0 }
