// Who may see and do what. Queries and mutations get their rows from these functions, and don't
// test the user themselves.
import calls
import server/backend { User }
import server/private_rows { Private }
import ./collecting { WhichBills }
import ./ledger { Account }
import ./model
import ./roles { is_marshal, is_organizer }
import ./spelling
import ./state { Payment, Pledge, Sponsor, State, Walker }

const no_such_walker = "That walker wasn't found. They may have been removed."
const no_such_pledge = "That promise wasn't found. It may have been removed."
const no_such_payment = "That payment wasn't found."

// ## Families and organizers

// Looks inside a private row, which only its family and the organizers may do.
pub fn open<T>(user: User, stored: Private<T>) -> read T? {
  from stored

  claim (result is not none) == (stored.owner == user.id or is_organizer(user.role))

  stored.read(private_rows.read_as(if is_organizer(user.role) { stored.owner } else { user.id }))
}

// The user's own walkers by id, in the order that they were added.
pub fn own_walkers(db: State, user: User) -> Map<Text, Walker> {
  claim every id: Text { result.has(id) == (db.walkers.row(id)?.owner == user.id) }

  var found = Map<Text, Walker>()
  for row in db.walkers.all_with_key(it => it.family, user.id) {
    invariant every id, _ in found { db.walkers.row(id)?.owner == user.id }
    invariant every id: Text {
      if db.walkers.row(id)?.owner == user.id { found.has(id) or _rest.rows_left().has(id) }
    }

    if open(user, row.value()) is some(walker) { found[row.key()] = walker }
  }

  found
}

// Whether this user has to give the school code to add a walker.
pub fn needs_code(db: State, user: User) -> Bool {
  db.school_code is not none and not is_marshal(user.role) and own_walkers(db, user).is_empty()
}

pub fn check_may_add_walker(db: State, user: User, typed_code: Text?) {
  if not needs_code(db, user) { return }
  typed = typed_code
    else fail calls.invalid("Enter the code from the school's flyer.", field: "school_code")

  // This compares two private rows, so a family's request never looks inside the saved one.
  if db.school_code != state.for_organizers(spelling.plain_code(typed)) {
    fail calls.invalid(
      "That isn't the school's code. Check the flyer, or ask an organizer.",
      field: "school_code",
    )
  }
}

pub spec fn may_see(db: State, user: User, walker_id: Str) -> Bool {
  db.walkers.row(walker_id) is some(stored) and (stored.owner == user.id or is_organizer(user.role))
}

pub fn find_walker(db: State, user: User, id: Str) -> Walker? { open(user, try db.walkers.get(id)) }

// Another family's walker isn't found, so that nobody can tell which ids exist.
pub fn walker(db: State, user: User, id: Str) -> Walker {
  find_walker(db, user, id) else fail calls.not_found(no_such_walker)
}

// This walker and the others in their account, which isn't the user's if an organizer is asking.
pub fn family_walker_ids(db: State, user: User, walker_id: Str) -> List<Text> {
  _ = walker(db, user, walker_id)
  family = db.family_of(walker_id) else never
  db.walkers.all_with_key(it => it.family, family).keys()
}

// Whether it's too late for this user to change a walker, or the walker's pledges.
pub fn is_closed(db: State, user: User, walker_id: Str) -> Bool {
  db.is_confirmed(walker_id) and not is_organizer(user.role)
}

// Returns the id of the walker's family, which is the owner of whatever is saved for them.
pub fn check_may_change(db: State, user: User, walker_id: Str) -> Text {
  name = walker(db, user, walker_id).name
  if is_closed(db, user, walker_id) {
    fail calls.forbidden("{name}'s laps are confirmed, so only an organizer can change this now.")
  }

  db.family_of(walker_id) else never
}

// Renaming a walker would move their count, and removing them would erase it. Their own family may
// do neither.
pub fn check_not_own_count(db: State, user: User, walker_id: Str, request: Str) {
  if db.counts.has(walker_id) and is_own(db, user, walker_id) {
    fail calls.forbidden(
      "This walker has laps counted, so ask an organizer from another family to {request}."
    )
  }
}

pub fn check_may_remove(db: State, user: User, walker_id: Str) {
  _ = check_may_change(db, user, walker_id)
  check_not_own_count(db, user, walker_id, "remove them")
  if db.is_confirmed(walker_id) { fail calls.invalid("Reopen this walker's count first.") }
}

// Another promise would change bills that the sponsor's other walkers have already been given.
pub fn check_may_join(db: State, user: User, sponsor_key: Str, name: Str) {
  if db.is_billed(sponsor_key) and not is_organizer(user.role) {
    fail calls.forbidden(
      "What {name} owes has been worked out, so ask an organizer to add this promise."
    )
  }
}

pub fn pledge(db: State, user: User, id: Str) -> (Pledge, Sponsor) {
  saved = db.pledges.get(id) else fail calls.not_found(no_such_pledge)
  sponsor = copy (open(user, saved.sponsor) else fail calls.not_found(no_such_pledge))
  _ = walker(db, user, saved.walker_id)
  (saved, sponsor)
}

// The key of the sponsor who owes these bills, if the user may record a payment for them.
pub fn sponsor_of(db: State, user: User, bills: WhichBills) -> Text {
  match bills {
    :one(id) => pledge(db, user, id).0.sponsor_key
    :own(id) => {
      (saved, _) = pledge(db, user, id)
      if not is_own(db, user, saved.walker_id) {
        fail calls.forbidden("That walker isn't in your own account.")
      }

      saved.sponsor_key
    }
    :all(sponsor_key) => {
      check_organizer(user, "record a payment for all of a sponsor's bills")
      sponsor_key
    }
  }
}

// Whether a payment that this user records is received at once.
pub fn takes_for_school(user: User) -> Bool { is_organizer(user.role) }

pub fn payment(db: State, user: User, id: Str) -> Payment {
  saved = db.payments.get(id) else fail calls.not_found(no_such_payment)
  if open(user, saved.slip) is none { fail calls.not_found(no_such_payment) }
  saved
}

pub fn may_void(user: User, saved: Payment) -> Bool {
  match saved.custody() {
    :held => is_organizer(user.role) or saved.slip.owner == user.id
    :received => is_organizer(user.role)
    :void => false
  }
}

pub fn pledge_ids(db: State, user: User, walker_id: Str) -> List<Text> {
  claim succeeds == may_see(db, user, walker_id)
  claim if succeeds { identical(result, model.pledges_to(db, walker_id)) }

  _ = walker(db, user, walker_id)
  ids = db.pledges.all_with_key(it => it.walker, walker_id).keys()
  proof same_members_sorted(ids, model.pledges_to(db, walker_id), (a, b) => a < b)
  ids
}

// ## Marshals

// A marshal may look inside any walker, but no other kind of private row.
pub fn open_for_marshal(user: User, stored: Private<Walker>) -> Walker {
  claim succeeds == is_marshal(user.role)

  check_marshal(user)
  stored.read(private_rows.read_as(stored.owner)) else never
}

fn check_marshal(user: User) {
  if not is_marshal(user.role) { fail calls.forbidden("Only a marshal can count laps.") }
}

// Every walker in the school, by id.
pub fn roster(db: State, user: User) -> Map<Text, Walker> {
  claim succeeds == is_marshal(user.role)
  claim if succeeds {
    every id: Text { result.get(id) == model.walker_of(db, id) }
  }

  check_marshal(user)
  var found = Map<Text, Walker>()
  for row in db.walkers.all() {
    invariant every id, walker in found { model.walker_of(db, id) == walker }
    invariant every id: Text {
      if db.walkers.row(id) is not none { found.has(id) or _rest.rows_left().has(id) }
    }

    found[row.key()] = open_for_marshal(user, row.value())
  }

  found
}

pub fn is_own(db: State, user: User, walker_id: Str) -> Bool { db.family_of(walker_id) == user.id }

pub fn walker_to_count(db: State, user: User, id: Str) -> Walker {
  check_marshal(user)
  stored = db.walkers.get(id) else fail calls.not_found(no_such_walker)
  if is_own(db, user, id) {
    fail calls.forbidden("Another marshal has to count your own walker's laps.")
  }

  open_for_marshal(user, stored)
}

// ## Organizers

fn check_organizer(user: User, request: Str = "see that") {
  if not is_organizer(user.role) { fail calls.forbidden("Only an organizer can {request}.") }
}

pub fn all_accounts(db: State, user: User) -> List<Account> {
  check_organizer(user)
  ledger.all_accounts(db)
}

pub fn account(db: State, user: User, sponsor_key: Str) -> Account {
  check_organizer(user)
  ledger.account_of(db, sponsor_key)
}

// By id, which is oldest first.
pub fn all_payments(db: State, user: User) -> List<(Text, Payment)> {
  check_organizer(user)
  db.payments.all().to_list()
}

pub fn check_may_receive(user: User) { check_organizer(user, "receive a payment") }

pub fn school_code(db: State, user: User) -> Text? {
  check_organizer(user)
  open(user, try db.school_code)
}
