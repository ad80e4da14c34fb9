// Whether money has been collected, and the button that changes that.
import calls
import ../../src/collecting { Bill }
import ../../src/ledger { Standing }

pub view StandingBadge(standing: Standing, unconfirmed: Int) {
  match standing {
    :waiting => <span class="badge">"Waiting for {unconfirmed.with_noun("count", "counts")}"</span>
    :due => <span class="badge warning">"To collect"</span>
    :collected => <span class="badge success">"Collected"</span>
    :nothing_owed => <span class="badge">"Nothing owed"</span>
  }
}

// `name` tells this row's button from the others.
pub view CollectButton(bill: Bill, name: Str) {
  live decision = calls.deciding_on(bill)

  if bill.standing is :due {
    <button
      aria-label="Mark collected: {name}"
      on.click={await Server.collecting.collect(@decision.seen)}
    >
      "Mark collected"
    </button>
  } else if bill.standing is :collected {
    <button
      class="ghost"
      aria-label="Undo: {name}"
      on.click={await Server.collecting.undo(@decision.seen)}
    >
      "Undo"
    </button>
  }
}
