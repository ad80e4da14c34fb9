// access.tests lets a shared route send anything. Each of these plays a whole walkathon twice,
// changing only a secret, and fails if any route sends an outsider something different.
import calls { Edit, Seen }
import server/scenarios { Reply, TestClient, anonymous }
import server/two_worlds
import ../share/money { Amount }
import ../share/terms { Terms }
import ./billing { Bill }
import ./collecting { Balance, Tender }
import ./helpers/accounts { joined }
import ./helpers/requests {
  add_lap, add_pledge, add_walker, balance_of, change_pledge, confirm_laps, enter_laps,
  from_sponsor, make_code, pay, pay_up, per_lap, remove_pledge, remove_walker, seen_class,
  seen_setting, seen_tally,
}
import ./helpers/schools { School, mia, sam }
import ./laps { ClassTally, Tally }
import ./main { play }
import ./payments { Status }
import ./people
import ./pledges { Details, Written }
import ./school_code { Setting }
import ./sponsors
import ./treasury
import ./walkathon
import ./walkers { Profile, Removal }

const gran_for_mia = from_sponsor("Gran", per_lap(1.00, 9.00))

// Gran backs Ann's Mia and Bo's Sam, under one cap. Nothing is counted.
fn sharing_gran() -> School {
  school = School([mia, sam])
  school.promise("Gran", "Mia", gran_for_mia.terms)
  school.promise("Gran", "Sam", :flat(5.00))
  school
}

// It's as it was first entered, so an outsider's request that has it is the same in both worlds.
fn School.grans_promise(self) -> Written {
  Written { id: @bills("Mia")[0].pledge_id, details: gran_for_mia }
}

fn School.all_but_ann(self) -> List<TestClient> { [copy @bo, copy @max, anonymous()] }

fn School.bills(self, walker: Str) -> List<Bill> {
  @admin.send(Server.books.one(@id(walker))).lines.map(line => line.bill)
}

// Outsiders don't know which have been received, so that mustn't be in what they send.
fn School.payments(self, walker: Str) -> List<Seen<Status>> {
  credits = @admin.send(Server.books.one(@id(walker))).lines.flat_map(line => line.credits)
  credits
    .filter_map(it => it.receipt?.status)
    .map(status => Seen.of(Status { ..status, custody: :held }))
}

fn School.rewrite_gran(self, details: Details) -> Reply {
  @ann.post_call(Server.pledges.update(@grans_promise().id, Edit.of(gran_for_mia, details)))
}

// two_worlds can't make up a bill or a tally that's accepted. So here the outsiders confirm,
// reopen, collect and void, and meet each refusal that another family's rows can cause.
fn School.walk_and_collect(self) {
  School { admin, ann, bo, max, .. } = self
  (mia_id, sam_id) = (@id("Mia"), @id("Sam"))
  change_pledge(bo, bo.send(Server.books.one(sam_id)).lines[0].pledge, "Gran", :flat(6.00))
  for outsider in [copy bo, copy max] {
    expect change_pledge(outsider, @grans_promise(), "Gran", :flat(6.00)) fails e
      and e.kind is :not_found
  }

  @remove_walkers()
  enter_laps(max, sam_id, 15)
  max.send(Server.laps.confirm(seen_tally(max, sam_id)))
  expect pay_up(bo, @one_bill("Sam")) fails e and e.message.starts_with("Wait until")

  enter_laps(max, mia_id, 5)
  expect bo.send(Server.laps.confirm(unnamed_tally(admin, mia_id))) fails e and e.kind is :forbidden
  max.send(Server.laps.confirm(seen_tally(max, mia_id)))
  expect bo.send(Server.laps.reopen(unnamed_tally(admin, mia_id))) fails e and e.kind is :forbidden
  max.send(Server.laps.reopen(seen_tally(max, mia_id)))
  add_lap(max, mia_id)
  max.send(Server.laps.confirm(seen_tally(max, mia_id)))
  @pry()

  for bill in @bills("Mia") {
    if bill.standing is :due { pay_up(ann, balance_of(bill)) }
  }

  @pry()
  for id in [copy mia_id, copy sam_id] {
    expect max.send(Server.laps.reopen(seen_tally(max, id))) fails e
      and e.message.contains("has already paid")
  }

  expect add_pledge(bo, add_walker(bo, "Latecomer"), "Gran", :flat(1.00)) fails e
    and e.message.contains("Money has been collected")
  pay_up(bo, @one_bill("Sam"))
  bo.send(Server.payments.void(@payments("Sam")[0]))
  @confirm_a_class()
}

// Bo guesses that a class is empty, and Max confirms one.
fn School.confirm_a_class(self) {
  guess = Seen.of(ClassTally { class_name: "1A", tallies: [] })
  expect @bo.send(Server.laps.confirm_class(guess)) fails e and e.kind is :forbidden
  _ = add_walker(@bo, "Absentee", class_name: "6D")
  expect @max.send(Server.laps.confirm_class(seen_class(@max, "6D"))) == 1
}

// Bo removes a walker who shares Gran's cap, and tries to remove Mia by guessing who she is.
fn School.remove_walkers(self) {
  dropout = add_walker(@bo, "Dropout")
  _ = add_pledge(@bo, dropout, "Gran", :flat(1.00))
  remove_walker(@bo, @bo.send(Server.books.one(dropout)))
  guess = Removal { profile: Profile { name: "Amy", class_name: "1A" }, counted: none, pledges: [] }
  expect @bo.send(Server.walkers.remove(@id("Mia"), Seen.of(guess))) fails e
    and e.kind is :not_found
}

// Bo doesn't know the name, so it mustn't be in what he sends.
fn unnamed_tally(admin: TestClient, walker_id: Str) -> Seen<Tally> {
  Seen.of(Tally { ..seen_tally(admin, walker_id).value, name: "" })
}

// The outsiders read the school's totals, and try to change Mia's bills by guessing at them.
fn School.pry(self) {
  for outsider in [copy @bo, copy @max] {
    _ = outsider.send(Server.walkathon.totals())
    for bill in @bills("Mia") {
      guess = balance_of(Bill { ..bill, left: 500 })
      expect pay_up(outsider, guess) fails e and e.kind is :not_found
    }

    for payment in @payments("Mia") {
      expect outsider.send(Server.payments.void(payment)) fails e and e.kind is :not_found
    }
  }
}

test "only an organizer can tell what a family's email address is" with scenarios {
  set_time_limit(5m)
  two_worlds.run(play, worlds => {
    school = sharing_gran()
    _ = worlds.secretly_either(
      owner: school.admin,
      outsiders: school.all_but_ann(),
      () => school.admin.post_call(Server.people.invite("Cy", "cy@example.com", :family)),
      () => school.admin.post_call(Server.people.invite("Cy", "di@example.com", :family)),
    )
    school.walk_and_collect()
  })
}

// two_worlds would copy the code from the organizer's reply into a request to add a walker, which
// is rightly accepted in just one world. So the scene makes those requests itself.
test "only an organizer can tell what the school code is" with scenarios {
  set_time_limit(5m)
  two_worlds.run(play, except: ["POST /_calls/walkers/add"], worlds => {
    (school, newcomer) = (sharing_gran(), joined("cy"))
    _ = worlds.secretly_either(
      owner: school.admin,
      outsiders: school.all_but_ann() + [copy school.ann, copy newcomer],
      () => school.make_codes(1),
      () => school.make_codes(2),
    )
    guess = Seen.of(Setting { code: "ABCDEFGHJK" })
    expect add_walker(newcomer, "Zoe") fails e and e.kind is :invalid
    expect add_walker(newcomer, "Zoe", code: guess.value.code) fails e and e.kind is :invalid
    for outsider in [copy newcomer, copy school.max] {
      expect outsider.send(Server.school_code.make(guess)) fails e and e.kind is :forbidden
      expect outsider.send(Server.school_code.turn_off(guess)) fails e and e.kind is :forbidden
    }

    school.walk_and_collect()
  })
}

// Both worlds draw the same random numbers, so one has to make more codes to end with another.
fn School.make_codes(self, count: Int) -> Reply {
  for _ in 1..count { _ = make_code(@admin) }
  @admin.post_call(Server.school_code.make(seen_setting(@admin)))
}

test "sharing a sponsor doesn't reveal who the other family's child is" with scenarios {
  set_time_limit(5m)
  two_worlds.run(play, worlds => {
    school = sharing_gran()
    _ = worlds.secretly_either(
      owner: school.ann,
      outsiders: [copy school.bo, anonymous()],
      () => school.rewrite_mia(Profile { name: "Amy", class_name: "1A" }),
      () => school.rewrite_mia(Profile { name: "Zoe", class_name: "5C" }),
    )
    school.walk_and_collect()
  })
}

fn School.rewrite_mia(self, profile: Profile) -> Reply {
  was = @ann.send(Server.books.one(@id("Mia"))).profile
  @ann.post_call(Server.walkers.update(@id("Mia"), Edit.of(was, profile)))
}

test "neither another family nor a marshal can tell who a walker's sponsors are" with scenarios {
  set_time_limit(5m)
  two_worlds.run(play, worlds => {
    school = sharing_gran()
    _ = worlds.secretly_either(
      owner: school.ann,
      outsiders: school.all_but_ann(),
      () => school.rewrite_gran(Details { ..gran_for_mia, name: "Edith" }),
      () => school.rewrite_gran(Details { ..gran_for_mia, name: "Nana" }),
    )
    school.walk_and_collect()
  })
}

test "outsiders can't tell how to reach a sponsor whom they don't share" with scenarios {
  set_time_limit(5m)
  two_worlds.run(play, worlds => {
    school = sharing_gran()
    joe = from_sponsor("Joe", :flat(5.00))
    _ = worlds.secretly_either(
      owner: school.ann,
      outsiders: school.all_but_ann(),
      () => school.add_for_mia(Details { ..joe, contact: "joe@example.net" }),
      () => school.add_for_mia(Details { ..joe, contact: "415 555 0100" }),
    )
    school.walk_and_collect()
  })
}

// Both worlds come to $3 a lap and $25 flat, under caps that no count reaches. So the school's
// totals are the same in each, whatever count a marshal enters.
test "outsiders can't tell what each sponsor promised, beyond the school's totals" with scenarios {
  set_time_limit(5m)
  two_worlds.run(play, worlds => {
    school = sharing_gran()
    _ = worlds.secretly_either(
      owner: school.ann,
      outsiders: school.all_but_ann(),
      () => school.promise_mia(per_lap(1.00, 400.00), per_lap(2.00), :flat(25.00)),
      () => school.promise_mia(:flat(25.00), per_lap(0.50, 200.00), per_lap(2.50, 900.00)),
    )
    school.walk_and_collect()
  })
}

// Leo's count is never confirmed, so Joe pays in neither world.
test "outsiders can't tell what each walker raised, beyond the school's totals" with scenarios {
  set_time_limit(5m)
  two_worlds.run(play, worlds => {
    school = sharing_gran()
    leo_id = add_walker(school.ann, "Leo")
    _ = worlds.secretly_either(
      owner: school.ann,
      outsiders: school.all_but_ann(),
      () => school.split_joes_gift(leo_id, for_mia: 5.00, for_leo: 20.00),
      () => school.split_joes_gift(leo_id, for_mia: 18.00, for_leo: 7.00),
    )
    school.walk_and_collect()
  })
}

// Gran owes Mia $4 and Sam $5. Both worlds pay all of that, so they differ by a gift.
test "no family can tell the total or the note of an organizer's payment" with scenarios {
  set_time_limit(5m)
  two_worlds.run(play, worlds => {
    school = sharing_gran()
    school.confirm_counts()
    sponsor_key = school.admin.send(Server.sponsors.list())[0].sponsor_key
    both = Balance { bills: :all(sponsor_key), left: [400, 500] }
    _ = worlds.secretly_either(
      owner: school.admin,
      outsiders: school.all_but_ann() + [copy school.ann],
      () => post_payment(school.admin, both, Tender {
        amount: 9.00,
        method: :check,
        note: "No. 1042",
      }),
      () => post_payment(school.admin, both, Tender { amount: 25.00, method: :check }),
    )
    school.pry_at_locks()
  })
}

test "outsiders can't tell how a family was paid, or whether it has handed that in" with scenarios {
  set_time_limit(5m)
  two_worlds.run(play, worlds => {
    school = sharing_gran()
    school.confirm_counts()
    mias = school.one_bill("Mia")
    _ = worlds.secretly_either(
      owner: school.ann,
      outsiders: school.all_but_ann(),
      () => post_payment(school.ann, mias, Tender {
        amount: 4.00,
        method: :cash,
        note: "In coins",
      }),
      () => {
        reply = post_payment(school.ann, mias, Tender {
          amount: 20.00,
          method: :check,
          is_gift_meant: true,
        })

        school.admin.send(Server.treasury.receive(school.payments("Mia")[0]))
        reply
      },
    )
    pay(school.bo, school.one_bill("Sam"), 1.00)
    school.bo.send(Server.payments.void(school.payments("Sam")[0]))
    school.pry_at_locks()
  })
}

fn School.confirm_counts(self) {
  for walker in ["Mia", "Sam"] { confirm_laps(@max, @id(walker), 4) }
}

// The outsiders meet the locks that Gran's payment sets, and make the same changes where it
// doesn't.
fn School.pry_at_locks(self) {
  (bo, max, sam_id) = (@bo, @max, @id("Sam"))
  @pry()
  promise = bo.send(Server.books.one(sam_id)).lines[0].pledge
  expect change_pledge(bo, promise, "Gran", :flat(6.00)) fails e and e.kind is :invalid
  expect max.send(Server.laps.reopen(seen_tally(max, sam_id))) fails e and e.kind is :invalid

  latecomer = add_walker(bo, "Latecomer")
  change_pledge(bo, add_pledge(bo, latecomer, "Joe", :flat(1.00)), "Joe", :flat(2.00))
  enter_laps(max, latecomer, 3)
  max.send(Server.laps.confirm(seen_tally(max, latecomer)))
  max.send(Server.laps.reopen(seen_tally(max, latecomer)))
  expect max.send(Server.laps.confirm_class(seen_class(max, "3B"))) == 1
  max.send(Server.laps.reopen(seen_tally(max, latecomer)))
  remove_pledge(bo, add_pledge(bo, latecomer, "Pat", :flat(1.00)))
  remove_walker(bo, bo.send(Server.books.one(add_walker(bo, "Dropout"))))
}

fn post_payment(caller: TestClient, balance: Balance, tender: Tender) -> Reply {
  caller.post_call(Server.collecting.record(Seen.of(balance), tender))
}

fn School.add_for_mia(self, details: Details) -> Reply {
  @ann.post_call(Server.pledges.add(@id("Mia"), details))
}

fn School.promise_mia(self, joe: Terms, pat: Terms, kim: Terms) -> Reply {
  _ = (add_pledge(@ann, @id("Mia"), "Joe", joe), add_pledge(@ann, @id("Mia"), "Pat", pat))
  @add_for_mia(from_sponsor("Kim", kim))
}

fn School.split_joes_gift(self, leo_id: Str, for_mia: Amount, for_leo: Amount) -> Reply {
  _ = add_pledge(@ann, leo_id, "Joe", :flat(for_leo))
  @add_for_mia(from_sponsor("Joe", :flat(for_mia)))
}
