// What the server saves, and the rules that it follows. Rows are held in memory, and each change is
// synced to a log on disk before the reply is sent.
import time
import server/members
import server/private_rows { Private }
import server/saved_state
import server/store
import ../share/money { Cents, Goal }
import ../share/paying { Method, Note }
import ../share/terms { Terms }
import ../share/walking { ClassName, LapGoal, Laps, WalkerName }
import ./roles { Role }
import ./rules
import ./settled

// A form shows the message that follows each `where`.
pub type UserName = Text
  where not it.is_blank() and it.char_count() <= 100, "Enter a name of up to 100 characters."

pub data Walkathon { name: Text = "Our walkathon", day: time.Date? = none, goal: Goal? = none }

pub data Walker { name: WalkerName, class_name: ClassName, lap_goal: LapGoal }

pub data WalkerIndexes { family: store.Index<Text> }

pub WalkerIndexes is store.Indexes<Text, Private<Walker>> {
  fn add_keys(edit self, _id: Text, walker: Private<Walker>) { @family.add(walker.owner) }
}

// `revision` goes up with each change, so that a late Confirm can't undo a newer Reopen.
pub data Count { laps: Laps, is_confirmed: Bool, marshal_id: Text, revision: Int }

// What became of a tap on +1.
pub type Fate = counted | already_confirmed | over_the_limit

// Who made a promise, as the walker's family wrote it down.
pub data Sponsor { name: Text, contact: Text }

// Pledges that have the same `sponsor_key` come under one cap. Dividing that takes every family's
// terms, so only who the sponsor is can be private.
pub data Pledge { walker_id: Text, sponsor_key: Text, sponsor: Private<Sponsor>, terms: Terms }

pub data PledgeIndexes {
  walker: store.Index<Text>,
  sponsor: store.Index<Text>,
  pair: store.Index<(Text, Text)>,
}

pub PledgeIndexes is store.Indexes<Text, Pledge> {
  fn add_keys(edit self, _id: Text, pledge: Pledge) {
    @walker.add(pledge.walker_id)
    @sponsor.add(pledge.sponsor_key)
    @pair.add_unique((pledge.walker_id, pledge.sponsor_key))
  }
}

// No account has this id, so only an organizer can look inside a row that it owns.
pub const organizers = "organizers"

pub fn for_organizers(code: Str) -> Private<Text> { Private(organizers, Text(code)) }

// Who did something, and when.
pub data Stamp { user_id: Text, at: Moment }

// A payment has its own copy of who the sponsor is, since it may outlast their promises.
pub data Slip { sponsor: Sponsor, note: Note? }

pub type Part = Cents where it > 0

pub data Payment {
  sponsor_key: Text,
  amount: Cents,
  method: Method,

  // What it paid on each bill, by pledge id. The rest of the amount is a gift to the school.
  parts: Map<Text, Part>,

  // Its owner is the family that took the money, or `organizers` if one of those did.
  slip: Private<Slip>,

  // This is none if it was a mark that had no name.
  recorder_id: Text?,
  recorded_at: Moment,
  received: Stamp?,
  voided: Stamp?,
}

// A payment is `held` by a family until an organizer receives it.
pub type Custody = held | received | void

pub fn Payment.custody(self) -> Custody {
  claim (result is :void) == (@voided is not none)
  claim (result is :held) == (@voided is none and @received is none)

  if @voided is not none { return :void }
  if @received is none { :held } else { :received }
}

pub fn Payment.gift(self) -> Cents { @amount - @parts.values().sum(part => Int(part)) }

// A void payment is in neither.
pub data PaymentIndexes { sponsor: store.Index<Text>, holder: store.Index<Text> }

pub PaymentIndexes is store.Indexes<Text, Payment> {
  fn add_keys(edit self, _id: Text, payment: Payment) {
    if payment.custody() is not :void { @sponsor.add(payment.sponsor_key) }
    if payment.custody() is :held { @holder.add(payment.slip.owner) }
  }
}

// How a bill was marked collected before there were payments. `marker_id` is the account that
// marked it. It's none if it was saved before those were kept.
pub data OldMark { amount: Cents, at: Moment, marker_id: Text? = none }

pub type State {
  pub walkathon: Walkathon = Walkathon {},

  // While there's one, a family has to give it to add its first walker.
  pub school_code: Private<Text>? = none,

  // By user id. Show these to others, and not email addresses.
  pub names: store.Table<Text, UserName> = store.Table(),

  // By id. A walker's owner is their family's account.
  pub walkers: store.Table<Text, Private<Walker>, store.InMemory, WalkerIndexes> = store.Table(),

  // By walker id. A walker has none until a marshal enters one.
  pub counts: store.Table<Text, Count> = store.Table(),

  // By the marshal's id and the tap's. A desk sends a tap until it's answered, however long that
  // takes, so these are never removed.
  pub taps: store.Table<(Text, Text), Fate> = store.Table(),

  // By id, which is also the order that they were entered in.
  pub pledges: store.Table<Text, Pledge, store.InMemory, PledgeIndexes> = store.Table(),

  // By id, which is also the order that they were recorded in.
  pub payments: store.Table<Text, Payment, store.InMemory, PaymentIndexes> = store.Table(),

  // By sponsor key and pledge id. It's empty once a start has turned these into payments.
  pub old_marks: store.Table<(Text, Text), OldMark> = store.Table(),
}

pub State is store.Tables {
  old_marks as "collections"  // Earlier releases saved the marks under this name.
}

// The rules and the mutations share these lookups, so only their own claims would notice a mistake
// in one.

pub fn State.family_of(self, walker_id: Str) -> Text? {
  claim result == @walkers.row(walker_id)?.owner

  @walkers.get(walker_id)?.owner
}

pub fn State.is_confirmed(self, walker_id: Str) -> Bool {
  claim result == (@counts.row(walker_id) is some(count) and count.is_confirmed)

  @counts.get(walker_id)?.is_confirmed else false
}

// Whether every walker whom this sponsor backs has a confirmed count.
pub fn State.has_final_counts(self, sponsor_key: Str) -> Bool {
  claim result == every id: Text {
    if @pledges.row(id) is some(row) and row.sponsor_key == sponsor_key {
      @is_confirmed(row.walker_id)
    }
  }

  backed = @pledges.all_with_key(it => it.sponsor, sponsor_key).values()
  backed.all(pledge => @is_confirmed(pledge.walker_id))
}

// Whether this sponsor has promises, and none of them is waiting for a count.
pub fn State.is_billed(self, sponsor_key: Str) -> Bool {
  claim result
    == (@has_final_counts(sponsor_key)
      and any id: Text { @pledges.row(id)?.sponsor_key == sponsor_key })

  @pledges.count_by(it => it.sponsor, sponsor_key) > 0 and @has_final_counts(sponsor_key)
}

// Whether any payment from this sponsor stands, for any walker.
pub fn State.has_paid(self, sponsor_key: Str) -> Bool {
  claim result == any id: Text {
    @payments.row(id) is some(row) and row.sponsor_key == sponsor_key and row.voided is none
  }

  @payments.count_by(it => it.sponsor, sponsor_key) > 0
}

pub fn State.has_paying_sponsor(self, walker_id: Str) -> Bool {
  claim result == any id: Text {
    @pledges.row(id) is some(row) and row.walker_id == walker_id and @has_paid(row.sponsor_key)
  }

  backers = @pledges.all_with_key(it => it.walker, walker_id).values()
  backers.any(pledge => @has_paid(pledge.sponsor_key))
}

pub const database = saved_state.Database<State>.new()

// Users sign in with an email address that they've shown is theirs. Their session is in a cookie.
pub const store_options: saved_state.Options = saved_state.Options {
  members: members.Options {
    token_transport: :cookie,
    names: :confirmed_emails,
    top_role: Role.organizer.rank(),  // so that an organizer who leaves can be removed by another
  },
}

pub State is saved_state.Stored {
  keeps_members = true
  keeps_jobs = true
  staff_role = Role.organizer.rank()  // The lowest rank for an export that takes `Staff`.

  // These are proved for every mutation, and also run after every change.
  fn rules(before: State, after: State, edit tx: saved_state.Tx) {
    // A new table won't compile until it's listed here. Give it a rule in rules.stet.
    State {
      walkathon: _,
      school_code: _,
      names: _,
      walkers: _,
      counts: _,
      taps: _,
      pledges: _,
      payments: _,
      old_marks: _,
    } = after

    actor = rules.Actor { id: tx.user_id, rank: tx.role, now: tx.now }

    // These payments weren't made by the actor, and no proof knows what an earlier release saved.
    if rules.is_converting_marks(before, after, actor) {
      is_square = rules.confirmed_first(before, after) and rules.within_shares(before, after)
      tx.guard_rule("an old mark pays no more than was due", is_square)
      return
    }

    kept_walkathon = tx.keeps_rule(
      "only an organizer edits the walkathon",
      rules.organizers_plan(before, after, actor),
    )
    proved require kept_walkathon

    kept_code = tx.keeps_rule(
      "only an organizer changes the school code",
      rules.organizers_set_the_code(before, after, actor),
    )
    proved require kept_code

    kept_names =
      tx.keeps_rule("only an organizer sets another's name", rules.own_name(before, after, actor))
    proved require kept_names

    kept_walkers = tx.keeps_rule(
      "a family changes only its own walkers",
      rules.own_walkers(before, after, actor),
    )
    proved require kept_walkers

    kept_counts =
      tx.keeps_rule("walkers can't change lap counts", rules.marshals_count(before, after, actor))
    proved require kept_counts

    kept_taps = tx.keeps_rule("a tap is answered once", rules.taps_stay(before, after, actor))
    proved require kept_taps

    kept_children = tx.keeps_rule(
      "a family can't give a count to another child",
      rules.laps_stay_with_the_child(before, after, actor),
    )
    proved require kept_children

    kept_confirmations =
      tx.keeps_rule("a confirmed count is reopened first", rules.reopened_first(before, after))
    proved require kept_confirmations

    kept_pledges = tx.keeps_rule(
      "a family changes only its own pledges",
      rules.own_pledges(before, after, actor),
    )
    proved require kept_pledges

    kept_bills = tx.keeps_rule(
      "only an organizer adds to a sponsor who has been billed",
      rules.billed_sponsors_are_closed(before, after, actor),
    )
    proved require kept_bills

    kept_marks =
      tx.keeps_rule("nothing is marked without a payment", rules.no_more_marks(before, after))
    proved require kept_marks

    kept_payments = tx.keeps_rule(
      "a family records payments only for its own bills",
      rules.own_bills(before, after, actor),
    )
    proved require kept_payments

    kept_recorders = tx.keeps_rule(
      "a payment keeps who recorded it",
      rules.payments_are_signed(before, after, actor),
    )
    proved require kept_recorders

    kept_records =
      tx.keeps_rule("a payment is never edited or deleted", rules.payments_stay(before, after))
    proved require kept_records

    kept_receipts = tx.keeps_rule(
      "only an organizer receives a payment",
      rules.organizers_receive(before, after, actor),
    )
    proved require kept_receipts

    kept_voids =
      tx.keeps_rule("a family voids only what it holds", rules.holders_void(before, after, actor))
    proved require kept_voids

    kept_waiting =
      tx.keeps_rule("collecting waits for every count", rules.confirmed_first(before, after))
    proved require kept_waiting

    kept_amounts =
      tx.keeps_rule("no bill is paid more than its share", rules.within_shares(before, after))
    proved require kept_amounts

    kept_gifts = tx.keeps_rule("a gift is from $0 to $10,000", rules.gifts_in_range(before, after))
    proved require kept_gifts

    kept_paid_pledges =
      tx.keeps_rule("a paid sponsor's pledges are final", rules.paid_pledges_stay(before, after))
    proved require kept_paid_pledges

    kept_paid_counts =
      tx.keeps_rule("a paid sponsor's counts are final", rules.paid_counts_stay(before, after))
    proved require kept_paid_counts

    if not tx.skips_proof {
      // With `settled.stays_square`, this keeps each payment right for as long as it stands.
      proved require settled.respects_payments(before, after)

      // With `settled.a_final_bill_stays`, this shows that no family can change a bill that's due.
      proved require roles.is_marshal(actor.rank) or settled.respects_final_bills(before, after)
    }
  }

  fn invariants(before: State, after: State, edit checks: saved_state.Checks) {
    kept_links =
      checks.keeps_rule("each pledge and count has a walker", rules.walkers_exist(before, after))
    proved require kept_links

    kept_pairs =
      checks.keeps_rule("a sponsor has one pledge for each walker", rules.one_each(before, after))
    proved require kept_pairs

    kept_owners = checks.keeps_rule(
      "a pledge's sponsor is private to its walker's family",
      rules.families_own_sponsors(before, after),
    )
    proved require kept_owners

    // Those look only at what changed. This shows that they're enough to cover every row.
    // The two halves of `is_linked` are easier to prove one at a time.
    spec is_checked = rules.is_linked(before) and checks.have_passed()
    proved require if is_checked { rules.all_have_walkers(after) }
    proved require if is_checked { rules.has_no_repeats(after) }
    proved require if rules.is_linked(before) and checks.have_passed() { rules.is_linked(after) }
  }
}
