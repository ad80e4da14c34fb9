// A server that refused everything would keep every rule. So this has each kind of person try each
// change at each stage, and expects it to be accepted just when NOTES.md allows it.
import calls { Edit, Seen }
import server/scenarios { TestClient }
import ./books
import ./helpers/accounts { invited, joined, signed_in }
import ./helpers/requests {
  add_lap, add_pledge, add_walker, balance_of, change_pledge, confirm_laps, enter_laps, pay,
  per_lap, remove_pledge, remove_walker, seen_tally,
}
import ./laps
import ./main { play }
import ./payments { Status }
import ./roles { Role }
import ./treasury
import ./walkers { Profile }

// Gran backs Mia and Sam, who are in different families. Each attempt is about Mia. Her
// family collects her bill in `paid_to_mia`, and the first organizer does in `paid_at_office`.
table Stage       | is_counted: Bool | is_confirmed: Bool | has_paid: Bool {
  not_counted     | false            | false              | false
  counting        | true             | false              | false
  waiting_for_sam | true             | true               | false
  due             | true             | true               | false
  paid_to_sam     | true             | true               | true
  paid_to_mia     | true             | true               | true
  paid_at_office  | true             | true               | true
}

type Attempt =
  | rename
  | change_goal
  | remove_walker
  | add_sponsor
  | change_promise
  | remove_promise
  | enter
  | add_lap
  | confirm
  | reopen
  | collect
  | void
  | receive

fn is_allowed(attempt: Attempt, stage: Stage, role: Role, is_family: Bool) -> Bool {
  looks_after = is_family or role is :organizer
  may_change = role is :organizer or (is_family and not stage.is_confirmed)
  may_count = role is not :family and not is_family
  match attempt {
    :rename => may_change and not (is_family and stage.is_counted)
    :change_goal | :add_sponsor => may_change
    :change_promise | :remove_promise => may_change and not stage.has_paid
    :remove_walker => looks_after and not stage.is_confirmed and (may_count or not stage.is_counted)
    :enter | :add_lap => may_count and not stage.is_confirmed
    :confirm => may_count and stage is :counting
    :collect => looks_after and stage is :due | :paid_to_sam
    :void =>
      (looks_after and stage is :paid_to_mia) or (role is :organizer and stage is :paid_at_office)
    // If the family is an organizer, its payment was received at once.
    :receive => role is :organizer and not is_family and stage is :paid_to_mia
    // With nothing to reopen, this is accepted and changes nothing.
    :reopen => may_count and not stage.has_paid
  }
}

// Returns Mia's id.
fn reach(stage: Stage, admin: TestClient, family: TestClient) -> Text {
  (mia, sam) = (add_walker(family, "Mia"), add_walker(joined("bo"), "Sam"))
  for id in [copy mia, copy sam] { _ = add_pledge(admin, id, "Gran", per_lap(1.00, 20.00)) }
  if stage.is_counted { enter_laps(admin, mia, 10) }
  if stage.is_confirmed { confirm_laps(admin, mia, 10) }
  if stage is :due or stage.has_paid { confirm_laps(admin, sam, 30) }
  if stage.has_paid {
    recorder = if stage is :paid_to_mia { family } else { admin }
    try_it(:collect, recorder, admin, if stage is :paid_to_sam { sam } else { mia })
  }

  mia
}

// The organizer looks everything up, so that nobody is refused for having a stale screen.
fn try_it(attempt: Attempt, caller: TestClient, admin: TestClient, id: Str) {
  (book, tally) = (admin.send(Server.books.one(id)), seen_tally(admin, id))
  line = book.lines[0]
  payment = line.credits.first()?.receipt?.status else Status { id: "none", custody: :held }
  match attempt {
    :rename => {
      change = Edit.of(book.profile, Profile { ..book.profile, name: "Amy" })
      _ = caller.send(Server.walkers.update(id, change))
    }
    :change_goal => {
      change = Edit.of(book.profile, Profile { ..book.profile, lap_goal: 40 })
      _ = caller.send(Server.walkers.update(id, change))
    }
    :remove_walker => remove_walker(caller, book)
    :add_sponsor => _ = add_pledge(caller, id, "Joe", :flat(5.00))
    :change_promise => change_pledge(caller, line.pledge, "Gran", :flat(5.00))
    :remove_promise => remove_pledge(caller, line.pledge)
    :enter => caller.send(Server.laps.enter(tally, 12, false))
    :add_lap => add_lap(caller, id)
    :confirm => caller.send(Server.laps.confirm(tally))
    :reopen => caller.send(Server.laps.reopen(tally))
    :collect => pay(caller, balance_of(line.bill), 15.00, is_gift_meant: true)
    :void => caller.send(Server.payments.void(Seen.of(payment)))
    :receive => caller.send(Server.treasury.receive(Seen.of(payment)))
  }
}

test "each change is accepted just when the rules allow it" with scenarios {
  set_time_limit(5m)
  (attempt, stage) = (each(Attempt.all), each(Stage.all))
  (role, is_family) = (each(Role.all), each(true, false))
  play(() => {
    (admin, (caller, _)) = (signed_in("admin"), invited("cy", role))
    mia = reach(stage, admin, if is_family { copy caller } else { joined("ann") })
    before = admin.send(Server.books.one(mia))
    if not is_allowed(attempt, stage, role, is_family) {
      expect try_it(attempt, caller, admin, mia) fails e
        and e.kind is :invalid | :forbidden | :not_found
      expect admin.send(Server.books.one(mia)) == before
      return
    }

    try_it(attempt, caller, admin, mia)
    if attempt is :remove_walker {
      expect admin.send(Server.books.one(mia)) fails e and e.kind is :not_found
      return
    }

    is_idle = attempt is :reopen and not stage.is_confirmed
    expect (admin.send(Server.books.one(mia)) == before) == is_idle
  })
}
