import test_tabs { BrowserTab, css }
import server/scenarios { TestClient, wait }
import ../helpers/accounts { joined, signed_in }
import ../helpers/requests { add_pledge, add_walker, confirm_laps, first_balance, pay, per_lap }
import ../helpers/screens { stats }
import ../main { play }
import ../treasury

const warning =
  "The gift won't pay Gran's other bills. An organizer can record one payment for them all."

const tick = "The extra is meant as a gift"

// Gran owes $30 for Ann's Mia and $30 for Bo's Sam. Pat owes $25 for Mia.
data Bills { admin: TestClient, ann: TestClient, bo: TestClient, mia: Text, sam: Text }

fn Bills.new() -> Bills {
  (admin, ann, bo) = (signed_in("admin"), joined("ann"), joined("bo"))
  (mia, sam) = (add_walker(ann, "Mia"), add_walker(bo, "Sam"))
  for id in [copy mia, copy sam] { _ = add_pledge(admin, id, "Gran", per_lap(5.00, 60.00)) }
  _ = add_pledge(ann, mia, "Pat", :flat(25.00))
  for id in [copy mia, copy sam] { confirm_laps(admin, id, 20) }
  Bills { admin, ann, bo, mia, sam }
}

// Each payment's amount and gift.
fn Bills.payments(self) -> List<(Int, Int)> {
  @admin.send(Server.treasury.overview()).payments.map(it => (it.receipt.amount, it.receipt.gift))
}

fn Bills.grans_statement(self) -> BrowserTab {
  tab = @admin.open_tab("/sponsors")
  tab.click("Gran")
  tab
}

fn start_payment(tab: BrowserTab, button: Str, amount: Str) {
  tab.click(button)
  tab.type("Amount ($)", amount)
}

test "a check for a whole cap isn't made a gift unasked, and an organizer records it"
    with scenarios, test_tabs {
  play(() => {
    bills = Bills()
    tab = bills.ann.open_tab("/walkers/{bills.mia}")
    start_payment(tab, "Record payment: Gran", "60")
    tab.click("Save payment")
    expect bills.payments().is_empty() and tab.is_visible(warning)
    expect tab.texts(css(".field-error"))
      == ["Tick this if the extra is a gift. If it isn't, ask an organizer."]
    tab.click("Cancel")

    office = bills.grans_statement()
    start_payment(office, "Record payment for all", "60")
    expect not office.is_visible(tick)
    office.click("Save payment")
    expect office.texts(css("tbody .badge")) == ["Collected", "Collected"]
    office.click("Payments")
    expect stats(office)[2] == "Gifts: $0.00"
  })
}

test "a gift on one of two bills is saved once it's ticked" with scenarios, test_tabs {
  play(() => {
    (bills, is_anns) = (Bills(), each(true, false))
    tab = if is_anns { bills.ann.open_tab("/walkers/{bills.mia}") } else { bills.grans_statement() }
    start_payment(tab, if is_anns { "Record payment: Gran" } else { "Record payment: Mia" }, "35")
    tab.click("Save payment")
    expect bills.payments().is_empty() and tab.is_visible(warning)
    tab.click(tick)
    wait(1s)
    tab.click("Save payment")
    expect bills.payments() == [(3500, 500)]
    expect bills.grans_statement().texts(css("tbody .badge")) == ["Collected", "To collect"]
    expect stats(bills.bo.open_tab("/walkers/{bills.sam}"))[0] == "To collect: $30.00"
  })
}

test "nobody is asked for a tick without both a gift and another bill" with scenarios, test_tabs {
  (is_anns, button, amount, saved) = each(
    (true, "Record payment: Gran", "30", (3000, 0)),
    (false, "Record payment for all", "70", (7000, 1000)),
    (true, "Record payment: Pat", "30", (3000, 500)),
  )
  play(() => {
    bills = Bills()
    tab = if is_anns { bills.ann.open_tab("/walkers/{bills.mia}") } else { bills.grans_statement() }
    start_payment(tab, button, amount)
    expect not tab.is_visible(tick) and not tab.screen().contains("other bills")
    tab.click("Save payment")
    expect bills.payments() == [saved]
  })
}

test "a tick goes when the gift changes" with scenarios, test_tabs {
  play(() => {
    bills = Bills()
    tab = bills.ann.open_tab("/walkers/{bills.mia}")
    start_payment(tab, "Record payment: Gran", "35")
    tab.click(tick)
    if each(true, false) {
      tab.type("Amount ($)", "60")
    } else {
      pay(bills.admin, first_balance(bills.ann, bills.mia), 10.00)
      wait(2s)
    }

    expect not tab.is_checked(tick)
  })
}

test "a family that has all of a sponsor's bills is asked only if it leaves one out"
    with scenarios, test_tabs {
  play(() => {
    bills = Bills()
    leo = add_walker(bills.ann, "Leo")
    _ = add_pledge(bills.admin, leo, "Pat", :flat(10.00))
    confirm_laps(bills.admin, leo, 5)
    tab = bills.ann.open_tab("/walkers/{bills.mia}")
    start_payment(tab, "Record payment: Pat", "40")
    expect tab.is_visible(tick)
    tab.click("Mia and Leo together")
    expect not tab.is_visible(tick)
    tab.click("Save payment")
    expect bills.payments() == [(4000, 500)]
  })
}
