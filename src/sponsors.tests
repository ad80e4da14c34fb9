import server/scenarios
import ./account { signed_in }
import ./main { play }
import ./pledges { Details }
import ./walkers { add_walker }

table Name | typed: Str   | person: Str? {
  al       | "Al Ruiz"    | "Al"
  al_lower | "al ruiz "   | "Al"
  edith    | "Edith Shaw" | "Edith"
  nickname | "Gran"       | none
}

type Mailbox = Int where 0 <= it <= 3

data Mention { name: Name, mailbox: Mailbox }

test "a sponsor is flagged just when a full name of theirs is another's too" (
  mentions: [Mention; 5],
) with scenarios {
  play(() => {
    admin = signed_in("admin")
    for it in mentions {
      details = Details {
        name: it.name.typed,
        contact: "{it.mailbox}@example.org",
        terms: :flat(5.00),
      }

      _ = admin.send(Server.pledges.add(add_walker(admin, "A child"), details))
    }

    for summary in admin.send(Server.sponsors.list()) {
      theirs = mentions.filter(it => summary.contact == "{it.mailbox}@example.org")
      has_namesake = theirs.any(own => {
        own.name.person is not none
          and mentions.any(it => it.mailbox != own.mailbox and it.name.person == own.name.person)
      })

      expect summary.doubts.has(:listed_twice) == has_namesake
    }
  })
}
