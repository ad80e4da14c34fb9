import test_tabs { css }
import server/scenarios { wait }
import ../helpers/accounts { signed_in }
import ../helpers/requests { pay, per_lap }
import ../helpers/schools { School, after_the_walk, mia, sam, small_school }
import ../helpers/screens { column, pay_in_full, stats }
import ../main { play }
import ../sponsors

test "an organizer reads a sponsor's statement, and collects part of it" with scenarios, test_tabs {
  play(() => {
    tab = signed_in("admin").open_tab("/sponsors")
    expect tab.is_visible("No promises have been entered yet.")
    _ = after_the_walk()
    wait(2s)
    expect column(tab, 2) == ["3", "1", "1"] and column(tab, 3) == ["$60.00", "$11.25", "None"]
    expect column(tab, 4) == ["$60.00", "$11.25", "$25.00"]
      and column(tab, 7) == ["Caps differ Uneven split?", "", ""]

    tab.click("Gran")
    expect column(tab, 1) == ["Mia", "Leo", "Sam"] and column(tab, 3) == ["24", "12", "15"]
    expect column(tab, 4) == ["$48.00", "$12.00", "$30.00"]
    expect column(tab, 5) == ["$32.00", "$8.00", "$20.00"]
    pay_in_full(tab, "Sam")
    expect stats(tab) == [
      "Earned: $90.00", "Cap: $60.00", "Owes: $60.00", "Collected: $20.00", "To collect: $40.00",
    ]
    tab.click("Sponsors")
    expect column(tab, 5) == ["$20.00", "$0.00", "$0.00"] and column(tab, 6)[0] == "To collect"
    tab.click("Filter by Status")
    tab.click("Due")
    expect tab.texts(css(".row-link")) == ["Gran", "Joe", "Pat"]
  })
}

test "a statement's To collect waits for every count, and a gift doesn't lower it"
    with scenarios, test_tabs {
  play(() => {
    school = small_school()
    school.confirm("Mia", 24)
    school.confirm("Leo", 12)
    tab = school.admin.open_tab("/sponsors")
    tab.click("Gran")
    expect stats(tab)[2..] == ["Expected to owe: $60.00", "Collected: $0.00", "To collect: $0.00"]

    school.confirm("Sam", 15)
    pay(school.ann, school.one_bill("Mia"), 10.00)
    pay(school.ann, school.one_bill("Leo"), 13.00, is_gift_meant: true)  // His bill is $8.
    wait(2s)
    expect stats(tab)[2..] == ["Owes: $60.00", "Collected: $18.00", "To collect: $42.00"]
  })
}

test "a sponsor who is listed twice is flagged, and can be put under one cap"
    with scenarios, test_tabs {
  play(() => {
    school = small_school()
    school.promise("Al Ruiz", "Mia", per_lap(1.00, 14.00))
    school.promise("al ruiz", "Sam", per_lap(1.00, 14.00), contact: "415 555 0100")
    school.promise("Pat", "Sam", :flat(5.00), contact: "pat@example.net")
    tab = school.admin.open_tab("/sponsors")
    expect column(tab, 7)
      == ["Listed twice?", "Listed twice?", "Caps differ Uneven split?", "", "", ""]

    tab.visit(school.page("Sam"))
    tab.click("Edit al ruiz")
    tab.type("Their email or phone", "Al.Ruiz@example.org")
    tab.click("Save")
    tab.click("Sponsors")
    tab.click("Al Ruiz")
    expect column(tab, 3) == ["about 20", "about 15"] and column(tab, 5) == ["$8.00", "$6.00"]
  })
}

test "Listed twice? is on the list, and not on either statement" with scenarios, test_tabs {
  play(() => {
    school = School([mia, sam])
    school.promise("Kim Lee", "Mia", :flat(5.00), contact: "kim@example.org")
    school.promise("Kim Lee", "Sam", :flat(5.00), contact: "415 555 0111")
    tab = school.admin.open_tab("/sponsors")
    expect column(tab, 7) == ["Listed twice?", "Listed twice?"]
    for row in school.admin.send(Server.sponsors.list()) {
      tab.visit("/sponsors/{row.sponsor_key}")
      expect tab.is_visible(row.contact) and not tab.screen().contains("Listed twice?")
      expect tab.count(css(".alert")) == 0
      expect school.admin.send(Server.sponsors.statement(row.sponsor_key)).summary.doubts.is_empty()
    }
  })
}

test "two people who share an address are one sponsor, under the first name"
    with scenarios, test_tabs {
  play(() => {
    school = School([mia, sam])
    school.promise("Joe Smith", "Mia", per_lap(5.00, 50.00), contact: "home@example.org")
    school.promise("Rita Khan", "Sam", per_lap(5.00, 50.00), contact: "home@example.org")
    tab = school.admin.open_tab("/sponsors")
    expect tab.texts(css(".row-link")) == ["Joe Smith"]
    expect column(tab, 4) == ["$50.00"] and column(tab, 7) == [""]
    tab.click("Joe Smith")
    expect column(tab, 5) == ["$25.00", "$25.00"]
    expect tab.texts(css("tbody .two-lines > small")) == ["as Joe Smith", "as Rita Khan"]
  })
}

// Gran promises $5 a lap, up to $60, to Ann's Mia and Bo's Sam, who each walk 20.
fn enter_gran_twice(for_mia: Str, for_sam: Str) -> School {
  school = School([mia, sam])
  school.promise("Gran", "Mia", per_lap(5.00, 60.00), contact: for_mia)
  school.promise("Gran", "Sam", per_lap(5.00, 60.00), contact: for_sam)
  for walker in ["Mia", "Sam"] { school.confirm(walker, 20) }
  school
}

test "two spellings of one phone number are flagged, and can be put under one cap"
    with scenarios, test_tabs {
  (first, second) =
    each(("+36 30 123 4567", "06 30 123 4567"), ("0412 345 678", "0412 345 678 (12)"))
  play(() => {
    school = enter_gran_twice(first, second)
    tab = school.admin.open_tab("/sponsors")
    expect column(tab, 7) == ["Listed twice?", "Listed twice?"]

    tab.visit("/walkers/{school.id("Sam")}?show=promises")
    tab.click("Edit Gran")
    tab.type("Their email or phone", first)
    tab.click("Save")
    tab.click("Sponsors")
    expect column(tab, 7) == [""]
    tab.click("Gran")
    expect column(tab, 5) == ["$30.00", "$30.00"]
  })
}

test "different phone numbers aren't flagged, and nor is one that's matched"
    with scenarios, test_tabs {
  (first, second, rows) =
    each(("415 555 0100", "415 555 0101", 2), ("+61 412 345 678", "0412 345 678", 1))
  play(() => {
    tab = enter_gran_twice(first, second).admin.open_tab("/sponsors")
    expect column(tab, 7) == List.filled(rows, Text(""))
  })
}

test "a flat sum that's cut by another family's cap is flagged" with scenarios, test_tabs {
  play(() => {
    school = small_school()
    school.promise("Pat", "Sam", per_lap(0.01, 0.01))
    tab = school.admin.open_tab("/sponsors")
    expect column(tab, 4)[2] == "$0.01" and column(tab, 7)[2] == "Caps differ Uneven split?"
    tab.click("Pat")
    expect tab.screen().contains("These promises disagree about the cap")
  })
}

test "a sponsor can be both listed twice and have caps that differ" with scenarios, test_tabs {
  play(() => {
    school = small_school()
    first_name = each("Al Ruiz", "Al")
    school.promise(first_name, "Mia", per_lap(1.00, 14.00), contact: "al.ruiz@example.org")
    school.promise("Al Ruiz", "Leo", per_lap(1.00, 41.00))
    school.promise("Al Ruiz", "Sam", per_lap(1.00, 14.00), contact: "415 555 0100")
    tab = school.admin.open_tab("/sponsors")
    expect column(tab, 7).count(it => it.contains("Listed twice?")) == 2
    expect column(tab, 7)[0].contains("Caps differ")
    tab.click("Filter by To check")
    tab.click("Caps differ")
    expect tab.texts(css(".row-link")) == [Text(first_name), "Gran"]
  })
}

test "an uneven split shows beside other warnings, and has a filter" with scenarios, test_tabs {
  play(() => {
    school = small_school()
    school.promise("Joe", "Sam", per_lap(29.00, 11.25))
    tab = school.admin.open_tab("/sponsors")
    expect tab.texts(css(".badge.danger")) == ["Caps differ", "Uneven split?", "Uneven split?"]
    tab.click("Filter by To check")
    tab.click("Uneven split?")
    expect tab.texts(css(".row-link")) == ["Gran", "Joe"]
  })
}

test "a statement explains an uneven split, if it has one" with scenarios, test_tabs {
  play(() => {
    school = small_school()
    tab = school.admin.open_tab("/sponsors")
    tab.click("Joe")
    expect tab.count(css(".alert")) == 0
    school.promise("Joe", "Sam", per_lap(29.00, 11.25))
    wait(2s)
    expect tab.texts(css(".alert")) is [only]
      and only.starts_with("The cap is divided between families")
  })
}

test "an organizer sees each walker's totals, and those of a class" with scenarios, test_tabs {
  play(() => {
    school = small_school()
    school.confirm("Mia", 20)
    school.confirm("Leo", 10)
    pay(school.ann, school.one_bill("Mia", "Pat"), 30.00)
    pay(school.ann, school.one_bill("Mia", "Joe"), 4.00)
    tab = school.admin.open_tab("/all-walkers")
    expect tab.texts(css(".row-link")) == ["Mia", "Sam", "Leo"]
      and column(tab, 4) == ["3", "1", "1"]
    expect column(tab, 5) == ["$65.00", "$22.50", "$7.50"]
    expect column(tab, 6) == ["$29.00", "$0.00", "$0.00"]
    expect column(tab, 7) == ["$6.00", "$0.00", "$0.00"]
    expect stats(tab)
      == ["Laps walked: 30", "Expected: $95.00", "Collected: $29.00", "To collect: $6.00"]
    tab.type(css("input[type=search]"), "3B")
    wait(1s)
    expect stats(tab)[..2] == ["Laps walked: 20", "Expected: $87.50"]
  })
}

test "the spreadsheet has a row for each promise" with scenarios, test_tabs {
  play(() => {
    school = after_the_walk()
    pay(school.ann, school.one_bill("Mia"), 10.00)
    pay(school.bo, school.one_bill("Sam"), 21.00, is_gift_meant: true)
    tab = school.admin.open_tab("/all-walkers")
    tab.click("Download spreadsheet")
    expect tab.downloads()[0].text().replace("\"", "").lines() == [
      "Sponsor,Contact,Walker,Class,Promise,Laps,Earned,Owed,Paid,Left,Status",
      "Gran,gran@example.org,Mia,3B,$2 a lap, up to $60,24,48.00,32.00,10.00,22.00,Part paid",
      "Gran,gran@example.org,Leo,1A,$1 a lap, up to $60,12,12.00,8.00,0.00,8.00,To collect",
      "Gran,gran@example.org,Sam,3B,$2 a lap, up to $100,15,30.00,20.00,20.00,0.00,Collected",
      "Joe,joe@example.org,Mia,3B,$0.50 a lap, up to $11.25,24,12.00,11.25,0.00,11.25,To collect",
      "Pat,pat@example.org,Mia,3B,$25 flat,24,25.00,25.00,0.00,25.00,To collect",
    ]
  })
}
