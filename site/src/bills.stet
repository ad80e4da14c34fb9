// Whether money has been collected, and the button that changes that.
import calls
import ../../src/collecting { Bill, Mark }
import ../../src/ledger { Standing }

pub view StandingBadge(standing: Standing, unconfirmed: Int) {
  match standing {
    :waiting => <span class="badge">"Waiting for {unconfirmed.with_noun("count", "counts")}"</span>
    :due => <span class="badge warning">"To collect"</span>
    :collected => <span class="badge success">"Collected"</span>
    :nothing_owed => <span class="badge">"Nothing owed"</span>
  }
}

pub view BillStatus(bill: Bill, mark: Mark?, unconfirmed: Int) {
  <div>
    <StandingBadge standing={bill.standing} unconfirmed={unconfirmed}/>
    if mark?.marker is some(name) { <small class="hint marker">"Marked by {name}"</small> }
  </div>
}

// `name` tells this row's button from the others.
pub view CollectButton(bill: Bill, mark: Mark?, name: Str) {
  live decision = calls.deciding_on(bill)

  if bill.standing is :due {
    <button
      aria-label="Mark collected: {name}"
      on.click={await Server.collecting.collect(@decision.seen)}
    >
      "Mark collected"
    </button>
  } else if bill.standing is :collected and mark?.may_undo == true {
    <button
      class="ghost"
      aria-label="Undo: {name}"
      on.click={await Server.collecting.undo(@decision.seen)}
    >
      "Undo"
    </button>
  }
}
