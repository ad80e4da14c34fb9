// Turns the marks that earlier releases saved into payments, as the server starts. A row's
// `upgrade` couldn't do it, since a payment needs the walker's family and the sponsor's name.
import server/private_rows { Private }
import server/rules { no_caller }
import ./state { OldMark, Part, Payment, Slip, Stamp, State, database }

// The store limits the size of a change. If a start is cut short, the next one does the rest.
const marks_per_change = 5_000

pub fn convert() {
  var marks = database.state().old_marks.all().to_list()
  marks.sort_by(row => row.1.at)  // so that the payments' ids are in order of time
  for batch in marks.chunks(marks_per_change) {
    database.change(no_caller(), (db, tx) => {
      spec marks_before = db.old_marks.size()
      for done, (key, _) in batch {
        invariant db.old_marks.size() == marks_before - done

        mark = db.old_marks.get(key) else panic("only this removes a mark")
        db.payments.insert(tx.new_id(), payment_for(db, key.1, mark))
        db.old_marks.remove(key)
      }
    })
  }
}

pub fn payment_for(db: State, pledge_id: Str, mark: OldMark) -> Payment {
  claim result.slip.owner == state.organizers
    or result.slip.owner == db.pledges.row(pledge_id)?.sponsor.owner

  pledge = db.pledges.get(pledge_id) else panic("a marked pledge is never removed")
  family = pledge.sponsor.owner
  sponsor = pledge.sponsor.read(private_rows.read_as(family)) else never
  received = if mark.marker_id is some(user_id) and user_id != family {
    some(Stamp { user_id, at: mark.at })
  } else {
    none
  }

  owner = if received is none { family } else { state.organizers }
  var parts = Map<Text, Part>()
  parts[pledge_id] = Part.of(mark.amount) else panic("a mark is for at least a cent")
  Payment {
    sponsor_key: pledge.sponsor_key,
    amount: mark.amount,
    method: :other,
    parts,
    slip: Private(owner, Slip { sponsor, note: none }),
    recorder_id: mark.marker_id,
    recorded_at: mark.at,
    received,
    voided: none,
  }
}
