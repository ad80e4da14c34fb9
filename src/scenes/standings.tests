import test_tabs { css, role }
import server/scenarios
import ../helpers/requests { pay, per_lap }
import ../helpers/schools { School, leo, mia, sam }
import ../helpers/screens { column, stats }
import ../main { play }

// Al has paid part of what he owes, Bea has paid it all, Cal owes nothing and Di waits for Leo.
fn one_of_each() -> School {
  school = School([mia, sam, leo])
  school.promise("Al", "Mia", :flat(25.00))
  school.promise("Bea", "Mia", :flat(10.00))
  school.promise("Cal", "Sam", per_lap(1.00))
  school.promise("Di", "Leo", per_lap(2.00))
  school.confirm("Mia", 20)
  school.confirm("Sam", 0)
  pay(school.ann, school.one_bill("Mia", "Al"), 5.00)
  pay(school.ann, school.one_bill("Mia", "Bea"), 10.00)
  school
}

test "a sponsor is still To collect while their bill is part paid" with scenarios, test_tabs {
  play(() => {
    tab = one_of_each().admin.open_tab("/sponsors")
    expect tab.texts(css(".row-link")) == ["Al", "Bea", "Cal", "Di"]
    expect column(tab, 6) == ["To collect", "Collected", "Nothing owed", "Waiting for 1 count"]
    tab.click("Al")
    expect tab.texts(css("tbody .badge")) == ["Part paid"] and stats(tab)[4] == "To collect: $20.00"
  })
}

test "the sponsors' Status filter has a choice for each standing" with scenarios, test_tabs {
  (choice, sponsor) = each<(Str, Text)>(
    ("Due", "Al"),
    ("Collected", "Bea"),
    ("Nothing owed", "Cal"),
    ("Waiting", "Di"),
  )
  play(() => {
    tab = one_of_each().admin.open_tab("/sponsors")
    tab.click("Filter by Status")
    expect not tab.is_visible("Part paid")
    tab.click(role(:checkbox, choice))
    expect tab.texts(css(".row-link")) == [sponsor]
  })
}

test "the spreadsheet gives each bill's standing" with scenarios, test_tabs {
  play(() => {
    tab = one_of_each().admin.open_tab("/all-walkers")
    tab.click("Download spreadsheet")
    expect tab.downloads()[0].text().replace("\"", "").lines()[1..] == [
      "Al,al@example.org,Mia,3B,$25 flat,20,25.00,25.00,5.00,20.00,Part paid",
      "Bea,bea@example.org,Mia,3B,$10 flat,20,10.00,10.00,10.00,0.00,Collected",
      "Cal,cal@example.org,Sam,3B,$1 a lap,0,0.00,0.00,0.00,0.00,Nothing owed",
      "Di,di@example.org,Leo,3B,$2 a lap,20,40.00,40.00,0.00,40.00,Estimate",
    ]
  })
}
