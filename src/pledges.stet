// Entering, correcting and removing sponsors' promises.
import calls { Edit, Seen }
import server/backend { Tx, User }
import server/private_rows { Private }
import ../share/terms { Terms, max_pledges }
import ./access
import ./contacts
import ./state { Pledge, Sponsor, State }

pub type SponsorName = Text
  where not it.is_blank() and it.char_count() <= 60, "Enter a name of up to 60 characters."

pub type Contact = Text where it.char_count() <= 254, "That's too long for an email address."

// What a family types about a promise.
pub data Details { name: SponsorName, contact: Contact, terms: Terms }

pub data Written { id: Text, details: Details }

pub fn written(db: State, user: User, id: Str) -> Written {
  (pledge, sponsor) = access.pledge(db, user, id)
  Written {
    id,
    details: Details { name: sponsor.name, contact: sponsor.contact, terms: pledge.terms },
  }
}

// The sponsors of the family's other walkers who haven't yet promised this one anything, to copy.
export query family_sponsors(user: User, db: State, walker_id: Text) -> List<Details> {
  var by_sponsor = Map<Text, Details>()
  for sibling_id in access.family_walker_ids(db, user, walker_id) {
    for id in access.pledge_ids(db, user, sibling_id) {
      sponsor_key = access.pledge(db, user, id).0.sponsor_key
      if db.pledges.count_by(it => it.pair, (walker_id, sponsor_key)) > 0 { continue }
      by_sponsor[sponsor_key] = written(db, user, id).details
    }
  }

  by_sponsor.values()
}

export mutation add(
  user: User,
  edit db: State,
  edit tx: Tx,
  walker_id: Text,
  details: Details,
) -> Text {
  claim if succeeds { is_saved(db, result, walker_id, details) }
  claim if succeeds { db.pledges.differs_only_at(old db.pledges, result) }

  id = tx.new_id()
  pledge = checked_pledge(db, user, id, walker_id, details)
  if db.pledges.count_by(it => it.walker, walker_id) >= max_pledges {
    fail calls.invalid("A walker can have up to {max_pledges} promises.")
  }

  db.pledges.insert(id, pledge)
  id
}

export mutation update(user: User, edit db: State, id: Text, change: Edit<Details>) -> Details {
  claim if succeeds {
    (old db).pledges.row(id) is some(was) and is_saved(db, id, was.walker_id, result)
  }

  claim db.pledges.differs_only_at(old db.pledges, id)

  (saved, sponsor) = access.pledge(db, user, id)
  check_no_payments(db, saved.sponsor_key, sponsor.name)
  details = change.over(written(db, user, id).details)
  db.pledges.put(id, checked_pledge(db, user, id, saved.walker_id, details))
  details
}

export mutation remove(user: User, edit db: State, seen: Seen<Written>) {
  claim if succeeds { db.pledges.row(seen.value.id) is none }
  claim db.pledges.differs_only_at(old db.pledges, seen.value.id)

  id = seen.value.id
  (saved, sponsor) = access.pledge(db, user, id)
  _ = access.check_may_change(db, user, saved.walker_id)
  check_no_payments(db, saved.sponsor_key, sponsor.name)
  seen.check_unchanged(written(db, user, id))
  db.pledges.remove(id)
}

// Whether the walker has these terms, under the cap of whoever has this contact.
pub spec fn is_saved(db: State, id: Str, walker_id: Str, details: Details) -> Bool {
  db.pledges.row(id) is some(pledge)
    and pledge.walker_id == walker_id
    and identical(pledge.terms, details.terms)
    and contacts.sponsor_key(details.contact) == pledge.sponsor_key
}

// Returns the row to save under `id`, or refuses it.
fn checked_pledge(db: State, user: User, id: Str, walker_id: Str, details: Details) -> Pledge {
  family = access.check_may_change(db, user, walker_id)
  Details { name, contact, terms } = details
  sponsor_key = contacts.sponsor_key(contact) else fail calls.invalid(
    "Enter an email address, or a phone number with its area code. Put + before a country's code.",
    field: "contact",
  )

  if db.pledges.find(it => it.pair, (walker_id, sponsor_key)) is some((other_id, _))
      and other_id != id {
    fail calls.invalid(
      "This sponsor is already on the list. Edit that promise instead.",
      field: "contact",
    )
  }

  check_no_payments(db, sponsor_key, name)
  access.check_may_join(db, user, sponsor_key, name)
  Pledge { walker_id, sponsor_key, sponsor: Private(family, Sponsor { name, contact }), terms }
}

// Any change to a sponsor's promises could change a share that they've already paid.
fn check_no_payments(db: State, sponsor_key: Str, name: Str) {
  if db.has_paid(sponsor_key) {
    fail calls.invalid(
      "Money has been collected from {name}, so their promises are final. An organizer can void their payments."
    )
  }
}
