import test_tabs { BrowserTab, css }
import server/scenarios { wait }
import ../books
import ../helpers/accounts { invited, signed_in }
import ../helpers/requests { pay, per_lap, remove_walker, seen_tally }
import ../helpers/schools { Child, School, after_three_payments, grans_bills, shops_bills }
import ../helpers/screens { stats }
import ../laps
import ../main { play }
import ../sponsors

fn rows(tab: BrowserTab, section: Str) -> List<Text> {
  tab.texts(css(".{section} tbody tr")).map(row => row.replace("\u{202f}", " "))
}

test "the Payments screen follows each payment to the school" with scenarios, test_tabs {
  play(() => {
    (school, (olga, _)) = (after_three_payments(), invited("olga", :organizer))
    wait(1h)
    (home, tab) = (school.ann.open_tab("/"), olga.open_tab("/"))
    expect home.is_visible("You have $30.00 to hand in to the school.")
    tab.click("Payments")
    expect stats(tab) == ["Received: $25.00", "With families: $30.00", "Gifts: $5.00"]
    expect rows(tab, "holders") == ["ann Mia and Leo 2 $30.00 Receive all"]

    tab.click("Receive $10.00: Gran")
    (earlier, later) = ("Mar 1, 2027, 9:00 AM", "Mar 1, 2027, 10:00 AM")
    expect rows(tab, "listings") == [
      "Gran gran@example.org $20.00 $5.00 Cash ann {earlier} With ann Receive Void",
      "Gran gran@example.org $25.00 $0.00 Check No. 1042 Organizer {earlier} Received by Organizer {earlier} Void",
      "Gran gran@example.org $10.00 $0.00 Cash ann {earlier} Received by olga {later} Void",
    ]

    wait(1s)
    tab.click("Receive all: ann")
    expect stats(tab) == ["Received: $55.00", "With families: $0.00", "Gifts: $5.00"]
    expect tab.texts(css(".by-method")) == ["Cash: $30.00", "Check: $25.00", "Other: $0.00"]
    wait(2s)
    expect not home.screen().contains("hand in")

    tab.click("Void $20.00: Gran")
    tab.click("Void payment")
    expect stats(tab) == ["Received: $35.00", "With families: $0.00", "Gifts: $0.00"]
    expect rows(tab, "listings")[0]
      == "Gran gran@example.org $20.00 $5.00 Cash ann {earlier} Voided by olga {later} Received by olga {later}"
  })
}

test "Receive all is stopped once if the family has just recorded more" with scenarios, test_tabs {
  play(() => {
    school = grans_bills()
    pay(school.ann, school.one_bill("Mia"), 5.00)
    tab = school.admin.open_tab("/payments")
    pay(school.ann, school.one_bill("Mia"), 2.00)
    wait(each(0s, 5s))
    tab.click("Receive all: ann")
    wait(2s)
    expect stats(tab)[..2] == ["Received: $0.00", "With families: $7.00"]
    tab.click("Receive all: ann")
    expect stats(tab)[..2] == ["Received: $7.00", "With families: $0.00"]
  })
}

test "a large family's first three walkers are named, and the rest are counted"
    with scenarios, test_tabs {
  play(() => {
    children = ["Al", "Bea", "Cal", "Di", "Eve"].map(name => Child { name: name, parent: "cy" })
    school = School(children)
    for child in children { school.promise("Gran", child.name, :flat(10.00)) }
    for child in children { school.confirm(child.name, 20) }
    tab = school.parent("Al").open_tab(school.page("Al"))
    tab.click("Record payment: Gran")
    expect tab.is_visible("Al alone")
    tab.click("Al, Bea, Cal and 2 other walkers together")
    tab.click("Save payment")
    expect rows(school.admin.open_tab("/payments"), "holders")
      == ["cy Al, Bea, Cal and 2 other walkers 1 $50.00 Receive all"]
  })
}

test "the Payments screen starts empty, and is only for organizers" with scenarios, test_tabs {
  play(() => {
    expect signed_in("admin")
      .open_tab("/payments")
      .is_visible("No payments have been recorded yet.")
    tab = invited("max", :marshal).0.open_tab("/")
    expect not tab.is_visible("Payments")
    tab.visit("/payments")
    expect tab.is_visible("Only an organizer can see that.")
  })
}

test "a shop's one check pays 400 bills, and stays listed once it's void"
    with scenarios, test_tabs {
  set_time_limit(5m)
  play(() => {
    school = shops_bills(per_lap(0.25, 1_000.00), List.filled(400, 20))
    admin = school.admin
    statement = Server.sponsors.statement(admin.send(Server.sponsors.list())[0].sponsor_key)

    tab = admin.open_tab("/sponsors")
    tab.click("Shop")
    tab.click("Record payment for all")
    tab.click("Check")
    tab.click("Save payment")
    expect admin.send(statement).portions.count(it => it.bill.paid == 250) == 400

    tab.click("Payments")
    tab.click("Void $1,000.00: Shop")
    tab.click("Void payment")
    expect admin.send(statement).portions.count(it => it.bill.standing is :due) == 400

    first = school.id("Child 0")
    admin.send(Server.laps.reopen(seen_tally(admin, first)))
    remove_walker(admin, admin.send(Server.books.one(first)))
    tab.reload()
    expect rows(tab, "listings") is [row]
      and row.starts_with("Shop shop@example.org $1,000.00 $0.00 Check")
      and row.contains("Voided by Organizer")
  })
}
