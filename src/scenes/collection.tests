import test_tabs { css }
import server/scenarios { becomes_true, wait }
import ../helpers/accounts { invited, joined, signed_in }
import ../helpers/requests { add_pledge, add_walker, confirm_laps, pay, per_lap }
import ../helpers/schools { after_the_walk, grans_bills, small_school }
import ../helpers/screens { column, pay_in_full, stats }
import ../main { play }
import ../walkathon

test "a collection list fills in as the counts are confirmed" with scenarios, test_tabs {
  play(() => {
    school = small_school()
    tab = school.ann.open_tab(school.page("Mia"))
    tab.click("Collection list")
    expect tab.is_visible("The list will be here once a marshal has confirmed Mia's laps.")

    school.confirm("Mia", 24)
    expect becomes_true(2s, () => column(tab, 3) == ["about $32.72", "$11.25", "$25.00"])
    expect tab.texts(css("tbody .badge")) == ["Waiting for 2 counts", "To collect", "To collect"]
    expect stats(tab) == ["To collect: $36.25", "Collected: $0.00", "Waiting for counts: $32.72"]
    expect not tab.is_visible("Record payment: Gran")

    school.confirm("Leo", 12)
    school.confirm("Sam", 15)
    expect becomes_true(2s, () => column(tab, 3) == ["$32.00", "$11.25", "$25.00"])
    expect tab.texts(css("tbody .two-lines > span"))
      == ["24 laps × $2.00 = $48.00", "24 laps × $0.50 = $12.00", "$25.00 flat"]
    expect tab.is_visible(
      "$60 cap shared with Leo and 1 other walker, and split by earnings: $48 out of $90."
    )
  })
}

test "a walker asks a sponsor, records their payment and voids a slip" with scenarios, test_tabs {
  play(() => {
    school = after_the_walk()
    tab = school.ann.open_tab(school.page("Mia"))
    tab.click("Copy a note for Gran")
    expect tab.copied()
      == "Dear Gran, Mia walked 24 laps! Your promise ($2 a lap, up to $60) comes to $32.00 for Mia under your cap. Thank you!"
    pay_in_full(tab, "Gran")
    pay_in_full(tab, "Pat")
    expect stats(tab) == ["To collect: $11.25", "Collected: $57.00", "Waiting for counts: $0.00"]
    wait(1s)
    tab.click("Void $25.00: Pat")
    expect tab.is_visible("Void Pat's payment of $25.00?")
    tab.click("Cancel")
    expect stats(tab)[1] == "Collected: $57.00"
    tab.click("Void $25.00: Pat")
    tab.click("Void payment")
    expect tab.texts(css("tbody .badge")) == ["Collected", "To collect", "To collect"]
    tab.click("Home")
    expect tab.texts(css(".walker .badge.warning")) == ["$36.25 to collect", "$8.00 to collect"]
  })
}

test "a part-paid bill shows what's paid and left, and its note asks for the rest"
    with scenarios, test_tabs {
  play(() => {
    school = grans_bills()
    pay(school.ann, school.one_bill("Mia"), 10.00)
    tab = school.ann.open_tab(school.page("Mia"))
    expect column(tab, 3) == ["$32.00"] and tab.texts(css("tbody .badge")) == ["Part paid"]
    expect tab.texts(css(".balance")) == ["$10.00 paid, $22.00 left"]
    expect stats(tab) == ["To collect: $22.00", "Collected: $10.00", "Waiting for counts: $0.00"]
    tab.click("Copy a note for Gran")
    expect tab.copied()
      == "Dear Gran, Mia walked 24 laps! Your promise ($2 a lap, up to $60) comes to $32.00 for Mia under your cap. $10.00 has been paid, so $22.00 is left to pay. Thank you!"
    tab.click("Home")
    expect tab.texts(css(".walker .badge.warning")) == ["$22.00 to collect", "$8.00 to collect"]
  })
}

test "a family sees who recorded a payment, and can void only its own" with scenarios, test_tabs {
  play(() => {
    (admin, (olga, _), ann) = (signed_in("admin"), invited("olga", :organizer), joined("ann"))
    (mia, leo) = (add_walker(ann, "Mia"), add_walker(joined("bo"), "Leo"))
    _ = add_pledge(admin, mia, "Gran", per_lap(1.00, 60.00))
    _ = add_pledge(admin, leo, "Gran", per_lap(29.00, 60.00))
    for id in [copy mia, leo] { confirm_laps(admin, id, 20) }
    pay_in_full(olga.open_tab("/walkers/{mia}"), "Gran")

    tab = ann.open_tab("/walkers/{mia}")
    olgas = "$2.00 · Cash · Mar 1, 2027 Recorded by olga"
    expect tab.texts(css(".credit")) == [olgas]
    expect ann.send(Server.walkathon.totals()).collected == 200

    office = admin.open_tab("/sponsors")
    office.click("Gran")
    expect column(office, 6) == ["Collected {olgas} Void", "To collect"]
    office.click("Void $2.00: Mia")
    office.click("Void payment")
    wait(2s)
    expect column(office, 6) == ["To collect", "To collect"] and tab.count(css(".credit")) == 0

    pay_in_full(tab, "Gran")
    wait(2s)
    anns = "$2.00 · Cash · Mar 1, 2027 Recorded by ann Void"
    expect tab.texts(css(".credit")) == [anns] and office.texts(css(".credit")) == [anns]
    tab.click("Void $2.00: Gran")
    tab.click("Void payment")
    expect stats(tab)[..2] == ["To collect: $2.00", "Collected: $0.00"]
  })
}

test "a payment whose reply is lost is saved once, with no complaint" with scenarios, test_tabs {
  play(() => {
    school = after_the_walk()
    tab = school.bo.open_tab(school.page("Sam"))
    tab.click("Record payment: Gran")
    tab.type("Amount ($)", "5")
    tab.set_network(:lost_reply(1))
    tab.click("Save payment")
    wait(45s)
    expect stats(tab)[1] == "Collected: $5.00" and tab.count(css(".credit")) == 1
    expect not tab.is_visible("Save payment") and not tab.screen().contains("changed")
  })
}

test "a child who was absent has nothing to collect, and holds nobody up"
    with scenarios, test_tabs {
  play(() => {
    school = small_school()
    school.confirm("Mia", 20)
    school.confirm("Leo", 0)
    school.confirm("Sam", 5)
    tab = school.ann.open_tab(school.page("Leo"))
    expect column(tab, 3) == ["$0.00"] and column(tab, 4) == ["Nothing owed"]
    tab.visit(school.page("Mia"))
    expect column(tab, 3)[0] == "$40.00" and tab.is_visible("Record payment: Gran")
    expect tab.is_visible("$60 cap shared with Leo and 1 other walker.")
  })
}
