import server/private_rows { Private }
import server/scenarios { TestClient }
import ./books
import ./contacts
import ./helpers/accounts { joined, signed_in }
import ./helpers/requests {
  add_pledge, add_walker, balance_of, confirm_laps, enter_laps, pay_up, per_lap, remove_pledge,
}
import ./main { play }
import ./pledges { Details, Written }
import ./state { Pledge, Walker }

table Name  | typed: Str     | person: Str? {
  al        | "Al Ruiz"      | "Al"
  al_lower  | "al ruiz "     | "Al"
  al_spaced | "Al  Ruiz"     | "Al"
  al_pasted | "Al\u{a0}Ruiz" | "Al"
  edith     | "Edith Shaw"   | "Edith"
  nickname  | "Gran"         | none
}

type Mailbox = Int where 0 <= it <= 3

data Naming { name: Name, mailbox: Mailbox }

test "a sponsor is flagged just when a full name of theirs is another's too" (namings: [Naming; 5])
    with scenarios {
  play(() => {
    admin = signed_in("admin")
    for it in namings {
      details = Details {
        name: it.name.typed,
        contact: "{it.mailbox}@example.org",
        terms: :flat(5.00),
      }

      _ = admin.send(Server.pledges.add(add_walker(admin, "A child"), details))
    }

    for summary in admin.send(Server.sponsors.list()) {
      theirs = namings.filter(it => summary.contact == "{it.mailbox}@example.org")
      has_namesake = theirs.any(own => {
        own.name.person is not none
          and namings.any(it => it.mailbox != own.mailbox and it.name.person == own.name.person)
      })

      expect summary.doubts.has(:listed_twice) == has_namesake
    }
  })
}

// The organizer's list, while "Gran" has a promise under each of these that's accepted.
fn list_for(admin: TestClient, typed: [Text]) -> List<Summary> {
  var added = List<Written>()
  for contact in typed.filter(it => contacts.sponsor_key(it) is not none) {
    details = Details { name: "Gran", contact, terms: :flat(5.00) }
    id = admin.send(Server.pledges.add(add_walker(admin, "A child"), details))
    added.push(Written { id, details })
  }

  rows = admin.send(Server.sponsors.list())
  for pledge in added { remove_pledge(admin, pledge) }
  rows
}

type Digit = Int where 0 <= it <= 9
type AreaSize = Int where 0 <= it <= 2
type Dialing = Int where 0 <= it <= 7

test "however two families write one number, it's one sponsor or both are flagged" (
  digits: [Digit; 12],
  area_size: AreaSize,
  dialing: Dialing,
) with scenarios {
  all = digits.map(it => "{it}").join("")
  (code, number) = (all[..2], all[4 - area_size..])
  starts: List<Text> = ["", "0", "06 ", "8 ", "+{code} ", "+3{code} ", "00{code} ", "+{code} (0)"]
  play(() => {
    admin = signed_in("admin")
    for start in starts {
      for extension in ["", " (12)"] {
        rows = list_for(admin, ["{starts[dialing]}{number}", "{start}{number}{extension}"])
        expect rows.size < 2 or rows.all(it => it.doubts.has(:listed_twice))
      }
    }
  })
}

// Spellings are cut from one run of digits, so that they overlap by more or less than eight.
type Offset = Int where 0 <= it <= 5

data Spelling { start: Offset, extra: Offset, is_email: Bool }

fn Spelling.digits(self) -> Str { "234567890987654321357"[@start..@start + 10 + @extra] }

fn Spelling.contact(self) -> Text {
  if @is_email { "{@digits()}@example.org" } else { "+{@digits()[..4]} {@digits()[4..]}" }
}

fn Spelling.key(self) -> Text? { contacts.sponsor_key(@contact()) }

fn Spelling.ends_in(self, other: Spelling) -> Bool {
  other.digits().contains(@digits()[@digits().size - 8..])
}

test "a sponsor is flagged just when one phone number ends with eight digits of another" (
  spellings: [Spelling; 4],
) with scenarios {
  phones = spellings.filter(it => not it.is_email and it.key() is not none)
  play(() => {
    for summary in list_for(signed_in("admin"), spellings.map(it => it.contact())) {
      is_alike = phones.any(
        own => own.key() == summary.sponsor_key and phones.any(other => {
          other.key() != own.key() and (own.ends_in(other) or other.ends_in(own))
        })
      )

      expect summary.doubts.has(:listed_twice) == is_alike
    }
  })
}

// A number's digits would flag it anyway, so the address shows that today's keys are compared.
test "a contact that an earlier release saved under another key is still recognized" {
  (earlier, later) = each<(Text, Text)>(
    ("+61 412 345 678", "+61 412 345 678"),
    ("gran@example.org", "Gran@Example.org"),
  )
  var db = State {}
  for (id, contact) in [("old", earlier), ("new", later)] {
    sponsor = Private("ann", Sponsor { name: "Gran", contact })
    db.walkers.insert(id, Private("ann", Walker {
      name: "A child",
      class_name: "3B",
      lap_goal: 20,
    }))

    db.pledges.insert(id, Pledge { walker_id: id, sponsor_key: id, sponsor, terms: :flat(5.00) })
  }

  mentions = mentions_in(db, backend.fake_user("ann"), ledger.all_accounts(db))
  expect listed_twice.rows_in(mentions) == Set.of([0, 1])
}

// Gran backs Ann's Mia, who walks 20 laps, and Leo, who is Bo's unless they're siblings.
data Split {
  to_mia: Terms = per_lap(1.00, 60.00),
  to_leo: Terms = per_lap(29.00, 60.00),
  leos_laps: Int = 20,
  are_siblings: Bool = false,
  shares: List<Cents>,
  doubts: List<Doubt> = [],
}

test "an uneven split is flagged, and can still be collected" with scenarios {
  split = each(
    Split { shares: [200, 5800], doubts: [:uneven_split] },
    Split { to_leo: per_lap(1.00, 60.00), leos_laps: 60, shares: [1500, 4500] },
    Split { to_leo: per_lap(2.00, 60.00), shares: [2000, 4000] },
    Split { are_siblings: true, shares: [200, 5800] },
    Split { to_leo: :flat(100.00), shares: [1000, 5000], doubts: [:caps_differ, :uneven_split] },
    // They earn one cent more than the cap.
    Split {
      to_leo: per_lap(40.01, 60.00),
      leos_laps: 1,
      shares: [1999, 4001],
      doubts: [:uneven_split],
    },
    Split {
      to_leo: per_lap(1.00, 90.00),
      leos_laps: 60,
      shares: [1500, 4500],
      doubts: [:caps_differ],
    },
    Split { to_mia: per_lap(1.00), to_leo: per_lap(29.00), shares: [2000, 58_000] },
    Split { to_mia: :flat(20.00), shares: [200, 5800], doubts: [:caps_differ, :uneven_split] },
  )
  play(() => {
    (admin, ann) = (signed_in("admin"), joined("ann"))
    families = [copy ann, if split.are_siblings { ann } else { joined("bo") }]
    ids = [add_walker(families[0], "Mia"), add_walker(families[1], "Leo")]
    _ = add_pledge(families[0], ids[0], "Gran", split.to_mia)
    _ = add_pledge(families[1], ids[1], "Gran", split.to_leo)
    confirm_laps(admin, ids[0], 20)
    confirm_laps(admin, ids[1], split.leos_laps)
    expect admin.send(Server.sponsors.list())[0].doubts == split.doubts
    for i, family in families {
      bill = family.send(Server.books.one(ids[i])).lines[0].bill
      expect bill.amount == split.shares[i]
      pay_up(family, balance_of(bill))
    }

    expect admin.send(Server.sponsors.list())[0].collected == split.shares.sum()
  })
}

test "until counts are confirmed, an uneven split goes by the estimates" with scenarios {
  play(() => {
    admin = signed_in("admin")
    (mia, leo) = (add_walker(joined("ann"), "Mia", 21), add_walker(joined("bo"), "Leo", 20))
    _ = add_pledge(admin, mia, "Gran", per_lap(1.00, 60.00))
    _ = add_pledge(admin, leo, "Gran", per_lap(2.00, 60.00))
    expect admin.send(Server.sponsors.list())[0].doubts == [:uneven_split]
    confirm_laps(admin, mia, 20)
    expect admin.send(Server.sponsors.list())[0].doubts.is_empty()
    enter_laps(admin, leo, 21)
    expect admin.send(Server.sponsors.list())[0].doubts == [:uneven_split]
  })
}
