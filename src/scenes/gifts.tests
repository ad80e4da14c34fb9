import test_tabs { BrowserTab, css }
import server/scenarios { wait }
import ../helpers/requests { add_pledge, add_walker, confirm_laps, pay, per_lap }
import ../helpers/schools { School, mia, sam }
import ../helpers/screens { stats }
import ../main { play }
import ../treasury

const warning =
  "The gift won't pay Gran's other bills. An organizer can record one payment for them all."

const tick = "The extra is meant as a gift"

// Gran owes $30 for Ann's Mia and $30 for Bo's Sam. Pat owes $25 for Mia.
fn two_families_bills() -> School {
  school = School([mia, sam])
  for walker in ["Mia", "Sam"] {
    _ = add_pledge(school.admin, school.id(walker), "Gran", per_lap(5.00, 60.00))
  }

  school.promise("Pat", "Mia", :flat(25.00))
  for walker in ["Mia", "Sam"] { school.confirm(walker, 20) }
  school
}

// Each payment's amount and gift.
fn School.payments(self) -> List<(Int, Int)> {
  @admin.send(Server.treasury.overview()).payments.map(it => (it.receipt.amount, it.receipt.gift))
}

fn School.grans_statement(self) -> BrowserTab {
  tab = @admin.open_tab("/sponsors")
  tab.click("Gran")
  tab
}

fn start_payment(tab: BrowserTab, button: Str, amount: Str) {
  tab.click(button)
  tab.type("Amount ($)", amount)
}

test "a check for a whole cap isn't made a gift unasked, and an organizer records it"
    with scenarios, test_tabs {
  play(() => {
    school = two_families_bills()
    tab = school.ann.open_tab(school.page("Mia"))
    start_payment(tab, "Record payment: Gran", "60")
    tab.click("Save payment")
    expect school.payments().is_empty() and tab.is_visible(warning)
    expect tab.texts(css(".field-error"))
      == ["Tick this if the extra is a gift. If it isn't, ask an organizer."]
    tab.click("Cancel")

    office = school.grans_statement()
    start_payment(office, "Record payment for all", "60")
    expect not office.is_visible(tick)
    office.click("Save payment")
    expect office.texts(css("tbody .badge")) == ["Collected", "Collected"]
    office.click("Payments")
    expect stats(office)[2] == "Gifts: $0.00"
  })
}

test "a gift on one of two bills is saved once it's ticked" with scenarios, test_tabs {
  play(() => {
    (school, is_anns) = (two_families_bills(), each(true, false))
    tab = if is_anns { school.ann.open_tab(school.page("Mia")) } else { school.grans_statement() }
    start_payment(tab, if is_anns { "Record payment: Gran" } else { "Record payment: Mia" }, "35")
    tab.click("Save payment")
    expect school.payments().is_empty() and tab.is_visible(warning)
    tab.click(tick)
    wait(1s)
    tab.click("Save payment")
    expect school.payments() == [(3500, 500)]
    expect school.grans_statement().texts(css("tbody .badge")) == ["Collected", "To collect"]
    expect stats(school.bo.open_tab(school.page("Sam")))[0] == "To collect: $30.00"
  })
}

test "a gift needs its tick even if the other bill is $0.00" with scenarios, test_tabs {
  play(() => {
    school = School([mia, sam])
    for walker in ["Mia", "Sam"] { school.promise("Gran", walker, per_lap(1.00)) }
    school.confirm("Mia", 20)
    school.confirm("Sam", 0)
    tab = school.ann.open_tab(school.page("Mia"))
    start_payment(tab, "Record payment: Gran", "25")
    tab.click("Save payment")
    expect school.payments().is_empty() and tab.is_visible(warning)
    tab.click(tick)
    wait(1s)
    tab.click("Save payment")
    expect stats(tab)[1] == "Collected: $20.00"
    expect stats(school.admin.open_tab("/payments"))[1..]
      == ["With families: $25.00", "Gifts: $5.00"]
  })
}

test "nobody is asked for a tick without both a gift and another bill" with scenarios, test_tabs {
  (is_anns, button, amount, saved) = each(
    (true, "Record payment: Gran", "30", (3000, 0)),
    (false, "Record payment for all", "70", (7000, 1000)),
    (true, "Record payment: Pat", "30", (3000, 500)),
  )
  play(() => {
    school = two_families_bills()
    tab = if is_anns { school.ann.open_tab(school.page("Mia")) } else { school.grans_statement() }
    start_payment(tab, button, amount)
    expect not tab.is_visible(tick) and not tab.screen().contains("other bills")
    tab.click("Save payment")
    expect school.payments() == [saved]
  })
}

test "a tick goes when the gift changes" with scenarios, test_tabs {
  play(() => {
    school = two_families_bills()
    tab = school.ann.open_tab(school.page("Mia"))
    start_payment(tab, "Record payment: Gran", "35")
    tab.click(tick)
    if each(true, false) {
      tab.type("Amount ($)", "60")
    } else {
      pay(school.admin, school.one_bill("Mia"), 10.00)
      wait(2s)
    }

    expect not tab.is_checked(tick)
  })
}

test "a family that has all of a sponsor's bills is asked only if it leaves one out"
    with scenarios, test_tabs {
  play(() => {
    school = two_families_bills()
    leo = add_walker(school.ann, "Leo")
    _ = add_pledge(school.admin, leo, "Pat", :flat(10.00))
    confirm_laps(school.admin, leo, 5)
    tab = school.ann.open_tab(school.page("Mia"))
    start_payment(tab, "Record payment: Pat", "40")
    expect tab.is_visible(tick)
    tab.click("Mia and Leo together")
    expect not tab.is_visible(tick)
    tab.click("Save payment")
    expect school.payments() == [(4000, 500)]
  })
}
