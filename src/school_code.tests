import tasks
import server/scenarios { TestClient, anonymous, checkpoint, kill, start }
import ./books
import ./helpers/accounts { invited, joined, signed_in }
import ./helpers/requests { add_walker, make_code, remove_walker, seen_setting }
import ./main { play }
import ./walkers

test "a code is ten letters and digits, and any can be in any place but 0, O, 1, I and L" {
  codes = List.filled_by(1_000, _ => random_code())
  expect codes.all(code => code.size == 10) and Set.of(codes).size == 1_000
  for place in 0..10 {
    used = Set.of(codes.map(code => code[place]))
    expect used.size == 36 - 5
    for letter in used {
      expect letter is '0'..='9' | 'A'..='Z' and not "0O1IL".has(letter)
    }
  }
}

test "an organizer makes a code, replaces it and turns it off" with scenarios {
  play(() => {
    (admin, (olga, _)) = (signed_in("admin"), invited("olga", :organizer))
    expect seen_setting(admin).value.code is none
    first = make_code(admin)
    stale = seen_setting(olga)
    expect stale.value.code == first and make_code(admin) != first
    expect olga.send(Server.school_code.make(stale)) fails e and e.code == "changed_elsewhere"
    expect olga.send(Server.school_code.turn_off(stale)) fails e and e.code == "changed_elsewhere"
    olga.send(Server.school_code.turn_off(seen_setting(olga)))
    expect seen_setting(admin).value.code is none
  })
}

test "a visitor, a family or a marshal can't see, make, replace or turn off a code" with scenarios {
  play(() => {
    admin = signed_in("admin")
    if each(true, false) { _ = make_code(admin) }
    before = seen_setting(admin)
    guess = each(before, Seen.of(Setting { code: "ABCDEFGHJK" }))
    for i, outsider in [anonymous(), joined("ann"), invited("max", :marshal).0] {
      refusal: calls.CallErrorKind = if i == 0 { :signed_out } else { :forbidden }
      expect outsider.send(Server.school_code.setting()) fails e and e.kind == refusal
      expect outsider.send(Server.school_code.make(guess)) fails e and e.kind == refusal
      expect outsider.send(Server.school_code.turn_off(guess)) fails e and e.kind == refusal
    }

    expect seen_setting(admin).value == before.value
  })
}

test "of two organizers who make a code at once, one is told of the other's" with scenarios {
  play(() => {
    organizers = [signed_in("admin"), invited("olga", :organizer).0]
    making = Server.school_code.make(seen_setting(organizers[0]))
    simulate(only: [], () => {
      replies = tasks.map_index(2, i => organizers[i].post_call(making))
      expect replies.count(reply => reply.status() == 200) == 1
      expect replies.count(reply => reply.contains("has just changed")) == 1
    })
  })
}

fn is_asked(client: TestClient) -> Bool { client.send(Server.walkers.needs_code()) }

fn check_refused(family: TestClient, code: Text?) {
  expect add_walker(family, "A child", code: code) fails e
    and e.kind is :invalid
    and e.field == "school_code"
  expect is_asked(family) and family.send(Server.books.mine()).is_empty()
}

test "only a family's first walker takes the code" with scenarios {
  play(() => {
    (admin, ann, bo) = (signed_in("admin"), joined("ann"), joined("bo"))
    expect not is_asked(ann)
    _ = add_walker(ann, "Mia")
    code = make_code(admin)
    check_refused(bo, none)
    wrong_codes: List<Text> = ["ABCDEFGHJK", "", " - ", code[..9], code[1..], "{code}A"]
    for wrong in wrong_codes { check_refused(bo, wrong) }
    _ = add_walker(bo, "Leo", code: "{code[..5]}-{code[5..]}".lower_ascii())

    for client in [ann, copy bo, invited("max", :marshal).0, admin] {
      expect not is_asked(client)
      _ = add_walker(client, "Sam")
    }

    expect bo.send(Server.books.mine()).map(it => Text(it.profile.name)) == ["Leo", "Sam"]
  })
}

test "a family with no walker needs the newest code, until that's turned off" with scenarios {
  play(() => {
    (admin, bo, cy) = (signed_in("admin"), joined("bo"), joined("cy"))
    old_code = make_code(admin)
    leo = bo.send(Server.books.one(add_walker(bo, "Leo", code: old_code)))
    new_code = make_code(admin)
    expect bo.send(Server.books.mine()) == [leo]
    _ = add_walker(bo, "Sam", code: old_code)

    check_refused(cy, old_code)
    remove_walker(cy, cy.send(Server.books.one(add_walker(cy, "Zoe", code: new_code))))
    check_refused(cy, none)
    admin.send(Server.school_code.turn_off(seen_setting(admin)))
    expect not is_asked(cy)
    _ = add_walker(cy, "Zoe")
  })
}

test "the code outlasts a restart, and is never logged or mailed" with scenarios {
  play(() => {
    (admin, since) = (signed_in("admin"), checkpoint())
    (code, bo) = (make_code(admin), joined("bo"))
    kill()
    start([])
    expect seen_setting(admin).value.code == code
    check_refused(bo, none)
    _ = add_walker(bo, "Leo", code: code)
    expect since.places_reached(code).is_empty()
  })
}
