// Who may see and do what. Queries and mutations get their rows from these functions, and don't
// test the user themselves.
import calls
import server/backend { User }
import server/private_rows { Private }
import ./roles { is_marshal, is_organizer }
import ./state { State, Walker }

const no_such_walker = "That walker wasn't found. They may have been removed."

// ## Families and organizers

// Looks inside a private row, which only its family and the organizers may do.
pub fn open<T>(user: User, stored: Private<T>) -> read T? {
  from stored

  claim (result is not none) == (stored.owner == user.id or is_organizer(user.role))

  stored.read(private_rows.read_as(if is_organizer(user.role) { stored.owner } else { user.id }))
}

// The user's own walkers by id, in the order that they were added.
pub fn own_walkers(db: State, user: User) -> Map<Text, Walker> {
  var found = Map<Text, Walker>()
  for row in db.walkers.all_with_key(it => it.family, user.id) {
    if open(user, row.value()) is some(walker) { found[row.key()] = walker }
  }

  found
}

// ## Marshals

// A marshal may look inside any walker, but no other kind of private row.
pub fn open_for_marshal(user: User, stored: Private<Walker>) -> Walker {
  claim succeeds == is_marshal(user.role)

  check_marshal(user)
  stored.read(private_rows.read_as(stored.owner)) else never
}

fn check_marshal(user: User) {
  if not is_marshal(user.role) { fail calls.forbidden("Only a marshal can count laps.") }
}

// Every walker in the school, by id.
pub fn roster(db: State, user: User) -> Map<Text, Walker> {
  check_marshal(user)
  var found = Map<Text, Walker>()
  for row in db.walkers.all() { found[row.key()] = open_for_marshal(user, row.value()) }
  found
}

pub fn is_own(db: State, user: User, walker_id: Str) -> Bool { db.family_of(walker_id) == user.id }

pub fn walker_to_count(db: State, user: User, id: Str) -> Walker {
  check_marshal(user)
  stored = db.walkers.get(id) else fail calls.not_found(no_such_walker)
  if is_own(db, user, id) {
    fail calls.forbidden("Another marshal has to count your own walker's laps.")
  }

  open_for_marshal(user, stored)
}
