// What has been paid on a bill, and the buttons that change that.
import calls
import locale
import widgets/dialog
import ../../share/money { dollars }
import ../../src/billing { Bill, BillStanding }
import ../../src/payments { Credit, Receipt }
import ./sums { is_payable }

pub view StandingBadge(standing: BillStanding, unconfirmed: Int) {
  match standing {
    :waiting => <span class="badge">"Waiting for {unconfirmed.with_noun("count", "counts")}"</span>
    :due => <span class="badge warning">"To collect"</span>
    :part_paid => <span class="badge warning">"Part paid"</span>
    :collected => <span class="badge success">"Collected"</span>
    :nothing_owed => <span class="badge">"Nothing owed"</span>
  }
}

// `name` tells this bill's buttons from the others.
pub view Credits(bill: Bill, credits: List<Credit>, name: Str) {
  if bill.standing is :part_paid {
    <p class="balance">"{dollars(bill.paid)} paid, "<b>"{dollars(bill.left)} left"</b></p>
  }
  for position, credit in credits key position {
    <div class="credit">
      <span class="two-lines">
        <span>
          "{dollars(credit.part)} · {credit.method.label()} · {locale.moment_date(credit.at)}"
        </span>
        if credit.recorder is some(recorder) { <small>"Recorded by {recorder}"</small> }
        if credit.receipt is some(receipt) {
          if receipt.amount != credit.part { <small>"Part of {amount_text(receipt)}"</small> }
          if receipt.note is some(note) { <small>{note}</small> }
        }
      </span>
      if credit.receipt is some(receipt) and receipt.may_void {
        <VoidButton key={receipt.status.id} receipt={receipt} name={name}/>
      }
    </div>
  }
}

fn amount_text(receipt: Receipt) -> Text {
  if receipt.gift == 0 { return dollars(receipt.amount) }
  "{dollars(receipt.amount)}, with a gift of {dollars(receipt.gift)}"
}

pub view VoidButton(receipt: Receipt, name: Str) {
  live decision = calls.deciding_on(receipt.status)

  <button
    class="ghost small screen-only"
    aria-label="Void {dollars(receipt.amount)}: {name}"
    on.click={
      if await dialog.confirm(
        "Void {receipt.sponsor}'s payment of {dollars(receipt.amount)}?",
        detail: "All of it will stop counting, on every bill that it paid. This can't be undone.",
        accept: "Void payment",
        is_destructive: true,
      ) {
        await Server.payments.void(@decision.seen)
      }
    }
  >
    "Void"
  </button>
}

// `name` tells this row's button from the others.
pub view PayButton(bill: Bill, name: Str, on.click) {
  if is_payable(bill) {
    <button aria-label="Record payment: {name}" on.click={on.click()}>"Record payment"</button>
  }
}
