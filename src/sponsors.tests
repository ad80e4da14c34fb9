import server/private_rows { Private }
import server/scenarios
import ./account { signed_in }
import ./main { play }
import ./pledges { Details }
import ./state { Pledge, Walker }
import ./walkers { add_walker }

table Name  | typed: Str     | person: Str? {
  al        | "Al Ruiz"      | "Al"
  al_lower  | "al ruiz "     | "Al"
  al_spaced | "Al  Ruiz"     | "Al"
  al_pasted | "Al\u{a0}Ruiz" | "Al"
  edith     | "Edith Shaw"   | "Edith"
  nickname  | "Gran"         | none
}

type Mailbox = Int where 0 <= it <= 3

data Mention { name: Name, mailbox: Mailbox }

test "a sponsor is flagged just when a full name of theirs is another's too" (
  mentions: [Mention; 5],
) with scenarios {
  play(() => {
    admin = signed_in("admin")
    for it in mentions {
      details = Details {
        name: it.name.typed,
        contact: "{it.mailbox}@example.org",
        terms: :flat(5.00),
      }

      _ = admin.send(Server.pledges.add(add_walker(admin, "A child"), details))
    }

    for summary in admin.send(Server.sponsors.list()) {
      theirs = mentions.filter(it => summary.contact == "{it.mailbox}@example.org")
      has_namesake = theirs.any(own => {
        own.name.person is not none
          and mentions.any(it => it.mailbox != own.mailbox and it.name.person == own.name.person)
      })

      expect summary.doubts.has(:listed_twice) == has_namesake
    }
  })
}

test "a number that an earlier release saved under another key is still recognized" {
  var db = State {}
  sponsor = Private("ann", Sponsor { name: "Gran", contact: "+61 412 345 678" })
  for id in ["old", "new"] {
    db.walkers.insert(id, Private("ann", Walker {
      name: "A child",
      class_name: "3B",
      lap_goal: 20,
    }))

    db.pledges.insert(id, Pledge { walker_id: id, sponsor_key: id, sponsor, terms: :flat(5.00) })
  }

  aliases = ledger.all_accounts(db).map(it => aliases_of(db, backend.fake_user("ann"), it))
  expect aliases[0].size == 1 and aliases[0] == aliases[1]
}
