// The code that goes home on the flyer, so that strangers can't add walkers.
import calls { Seen }
import clock
import server/backend { After, Tx, User }
import ./access
import ./state { State }

// This leaves out 0, O, 1, I and L, which look alike in print.
const alphabet = "23456789ABCDEFGHJKMNPQRSTUVWXYZ"
const code_size = 10

// An organizer passes this back with a change, so that they can't end a code without seeing it.
pub data Setting { code: Text? }

export query setting(user: User, db: State) -> Setting {
  Setting { code: access.school_code(db, user) }
}

// Makes the first code, or replaces it. A transaction can't draw random numbers, so NewCode's
// `save` is the transaction.
export mutation make(_user: User, seen: Seen<Setting>) -> After<NewCode, ()> {
  After(NewCode { code: random_code(), seen })
}

data NewCode { code: Text, seen: Seen<Setting> }

NewCode is backend.Change {
  fn save(self, user: User, edit db: State, edit _tx: Tx) {
    check_unchanged(db, user, @seen)
    db.school_code = state.for_organizers(@code)
  }
}

export mutation turn_off(user: User, edit db: State, seen: Seen<Setting>) {
  check_unchanged(db, user, seen)
  db.school_code = none
}

// Anyone but an organizer is refused before their guess is compared with the code.
fn check_unchanged(db: State, user: User, seen: Seen<Setting>) {
  message = "The school code has just changed. Check it, and try again."
  seen.check_unchanged(setting(user, db), message: message)
}

fn random_code() -> Text {
  var code = ""
  for _ in 0..code_size { code.push(alphabet[clock.random_id(alphabet.size)]) }
  code
}
