// A bill, which is one walker's share of what a sponsor owes, as the screens show it.
import ../share/money { Cents }
import ./ledger { Account, Entry }
import ./model
import ./state { State }

// A bill is `waiting` until all of its sponsor's walkers have confirmed counts.
pub type BillStanding = waiting | due | part_paid | collected | nothing_owed

pub data Bill { pledge_id: Text, amount: Cents, paid: Cents, left: Cents, standing: BillStanding }

pub spec fn Bill.is_true_to(self, db: State) -> Bool {
  pledge = db.pledges.row(@pledge_id) else return false
  is_final = model.has_final_counts(db, pledge.sponsor_key)
  has_right_standing = match @standing {
    :waiting => not is_final
    :nothing_owed => is_final and @amount == 0
    :collected => is_final and @amount != 0 and @left == 0
    :part_paid => is_final and @paid != 0 and @left != 0
    :due => is_final and @amount != 0 and @paid == 0
  }

  @amount == model.owed_for(db, @pledge_id)
    and @paid == model.paid_for(db, @pledge_id)
    and @left == @amount - @paid
    and has_right_standing
}

pub fn bill_of(account: Account, pledge_id: Str) -> Bill {
  claim result.pledge_id == pledge_id
  claim every db: State {
    if account.is_true_to(db) { result.is_true_to(db) }
  }

  entry = account.entry(pledge_id)
  prove every db: State {
    if account.is_true_to(db) {
      entry.is_true_to(db) and db.pledges.row(pledge_id)?.sponsor_key == account.sponsor_key
    }
  }

  Bill {
    pledge_id,
    amount: entry.share,
    paid: entry.paid,
    left: entry.left(),
    standing: standing_of(account, entry),
  }
}

pub fn standing_of(account: Account, entry: Entry) -> BillStanding {
  if account.unconfirmed() > 0 { return :waiting }
  if entry.share == 0 { return :nothing_owed }
  if entry.left() == 0 { return :collected }
  if entry.paid == 0 { :due } else { :part_paid }
}
