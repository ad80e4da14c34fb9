// Who may see and do what. Queries and mutations get their rows from these functions, and don't
// test the user themselves.
import server/backend { User }
import server/private_rows { Private }
import ./state { State, Walker }

// Looks inside a private row. Returns none if it's another family's.
pub fn open<T>(user: User, stored: Private<T>) -> read T? {
  from stored

  claim (result is not none) == (stored.owner == user.id)

  stored.read(private_rows.read_as(user.id))
}

// The user's own walkers by id, in the order that they were added.
pub fn own_walkers(db: State, user: User) -> Map<Text, Walker> {
  var found = Map<Text, Walker>()
  for row in db.walkers.all_with_key(it => it.family, user.id) {
    if open(user, row.value()) is some(walker) { found[row.key()] = walker }
  }

  found
}
