// Proves who can read what, by calling the real queries. Nothing calls this code. The conditions
// are written with ranks and rows, so that a mistake in access.stet can't change them too.
import server/backend { User }
import ./books
import ./forecast
import ./laps
import ./pledges
import ./reports
import ./rules
import ./school_code
import ./sponsors
import ./state { State }
import ./stated { marshal_rank, organizer_rank }
import ./treasury

type Outcome<T, E> = replied(T) | refused(E)

fn outcome<T, E>(call: fn() -> T fails E) -> Outcome<T, E> {
  :replied(call() catch refusal { return :refused(refusal) })
}

fn looks_after(db: State, user: User, walker_id: Str) -> Bool {
  db.walkers.get(walker_id) is some(walker)
    and (walker.owner == user.id or user.role >= organizer_rank)
}

// Anyone but the walker's family and the organizers is refused, in words that don't depend on the
// data, so they can't even tell whether there is such a walker.
pub fn strangers_learn_nothing(db: State, other: State, user: User, id: Text) -> ProofOnly<Bool>
    fails nothing {
  claim result

  if looks_after(db, user, id) or looks_after(other, user, id) { return proof_only(true) }
  book = (outcome(() => books.one(user, db, id)), outcome(() => books.one(user, other, id)))
  chart =
    (outcome(() => forecast.by_lap(user, db, id)), outcome(() => forecast.by_lap(user, other, id)))
  hints = (
    outcome(() => pledges.family_sponsors(user, db, id)),
    outcome(() => pledges.family_sponsors(user, other, id)),
  )
  proof_only(are_refused_alike(book) and are_refused_alike(chart) and are_refused_alike(hints))
}

spec fn are_refused_alike<T, E>(both: (Outcome<T, E>, Outcome<T, E>)) -> Bool {
  both is (:refused(one), :refused(other)) and identical(one, other)
}

pub fn families_get_their_books(db: State, user: User, id: Text) -> Bool fails nothing {
  proved require rules.is_linked(db)
  claim result

  not looks_after(db, user, id)
    or (outcome(() => books.one(user, db, id)) is :replied(_)
      and outcome(() => forecast.by_lap(user, db, id)) is :replied(_))
}

pub fn only_organizers_get_reports(db: State, user: User, sponsor_key: Text) -> Bool fails nothing {
  claim result

  if user.role >= organizer_rank { return true }
  outcome(() => sponsors.list(user, db)) is :refused(_)
    and outcome(() => sponsors.statement(user, db, sponsor_key)) is :refused(_)
    and outcome(() => reports.by_walker(user, db)) is :refused(_)
    and outcome(() => reports.spreadsheet(user, db)) is :refused(_)
    and outcome(() => treasury.overview(user, db)) is :refused(_)
}

pub fn just_marshals_get_the_desk(db: State, user: User) -> Bool fails nothing {
  claim result

  (outcome(() => laps.desk(user, db)) is :replied(_)) == (user.role >= marshal_rank)
}

// The desk is the same whatever has been promised or collected, and by whom.
pub fn the_desk_shows_no_money(edit db: State, other: State, user: User) -> ProofOnly<Bool>
    fails nothing {
  claim result

  before = outcome(() => laps.desk(user, db))
  db.pledges = copy other.pledges
  db.payments = copy other.payments
  after = outcome(() => laps.desk(user, db))
  proof_only(identical(before, after))
}

pub fn just_organizers_get_the_code(db: State, user: User) -> Bool fails nothing {
  claim result

  (outcome(() => school_code.setting(user, db)) is :replied(_)) == (user.role >= organizer_rank)
}
