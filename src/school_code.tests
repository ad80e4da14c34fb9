import tasks
import server/scenarios { TestClient, anonymous }
import ./account { joined, signed_in }
import ./main { play }
import ./people { invited }

pub fn seen_setting(organizer: TestClient) -> Seen<Setting> {
  Seen.of(organizer.send(Server.school_code.setting()))
}

// Returns the new code.
pub fn make_code(organizer: TestClient) -> Text {
  organizer.send(Server.school_code.make(seen_setting(organizer)))
  seen_setting(organizer).value.code else panic("no code was made")
}

test "a code is ten letters and digits, and any can be in any place but 0, O, 1, I and L" {
  codes = List.filled_by(1_000, _ => random_code())
  expect codes.all(code => code.size == 10) and Set.of(codes).size == 1_000
  for place in 0..10 {
    used = Set.of(codes.map(code => code[place]))
    expect used.size == 36 - 5
    for letter in used {
      expect letter is '0'..='9' | 'A'..='Z' and not "0O1IL".has(letter)
    }
  }
}

test "an organizer makes a code, replaces it and turns it off" with scenarios {
  play(() => {
    (admin, (olga, _)) = (signed_in("admin"), invited("olga", :organizer))
    expect seen_setting(admin).value.code is none
    first = make_code(admin)
    stale = seen_setting(olga)
    expect stale.value.code == first and make_code(admin) != first
    expect olga.send(Server.school_code.make(stale)) fails e and e.code == "changed_elsewhere"
    expect olga.send(Server.school_code.turn_off(stale)) fails e and e.code == "changed_elsewhere"
    olga.send(Server.school_code.turn_off(seen_setting(olga)))
    expect seen_setting(admin).value.code is none
  })
}

test "a visitor, a family or a marshal can't see, make, replace or turn off a code" with scenarios {
  play(() => {
    admin = signed_in("admin")
    if each(true, false) { _ = make_code(admin) }
    before = seen_setting(admin)
    guess = each(before, Seen.of(Setting { code: "ABCDEFGHJK" }))
    for i, outsider in [anonymous(), joined("ann"), invited("max", :marshal).0] {
      refusal: calls.CallErrorKind = if i == 0 { :signed_out } else { :forbidden }
      expect outsider.send(Server.school_code.setting()) fails e and e.kind == refusal
      expect outsider.send(Server.school_code.make(guess)) fails e and e.kind == refusal
      expect outsider.send(Server.school_code.turn_off(guess)) fails e and e.kind == refusal
    }

    expect seen_setting(admin).value == before.value
  })
}

test "of two organizers who make a code at once, one is told of the other's" with scenarios {
  play(() => {
    organizers = [signed_in("admin"), invited("olga", :organizer).0]
    making = Server.school_code.make(seen_setting(organizers[0]))
    simulate(only: [], () => {
      replies = tasks.map_index(2, i => organizers[i].post_call(making))
      expect replies.count(reply => reply.status() == 200) == 1
      expect replies.count(reply => reply.contains("has just changed")) == 1
    })
  })
}
