// README.md's example, step by step. If either changes, change the other.
import test_tabs { BrowserTab, css, open_tab }
import server/scenarios { wait }
import ../helpers/accounts { join_by_form, sign_in_by_form }
import ../helpers/screens { column, pay_in_full, stats }
import ../main { play }

fn add_grans_walker(tab: BrowserTab, name: Str, rate: Str) {
  tab.click("Add a walker")
  tab.type("Walker's name", name)
  tab.type("Class", "3B")
  expect tab.value("Lap goal") == "20"
  tab.click("Add walker")
  tab.click("Add a sponsor")
  tab.type("Sponsor's name", "Gran")
  tab.type("Their email or phone", "gran@example.org")
  tab.type("For each lap ($)", rate)
  tab.type("Cap ($), if any", "45")
  tab.click("Add promise")
  tab.click("Home")
}

test "the README's example has the figures that it gives" with scenarios, test_tabs {
  play(() => {
    (office, home) = (open_tab("/"), open_tab("/", browser: "private window"))
    sign_in_by_form(office, "admin", "a-password")
    join_by_form(home, "Ann")
    add_grans_walker(home, "Mia", "2")
    add_grans_walker(home, "Leo", "1")
    expect home.texts(css(".total")) == ["$30.00", "$15.00"]

    office.click("Lap desk")
    for (name, laps) in [("Mia", "24"), ("Leo", "12")] {
      office.click("Enter laps for {name}")
      office.type("Laps completed", laps)
      office.click("Save and confirm")
    }

    wait(2s)
    expect home.texts(css(".walker .badge.warning")) == ["$36.00 to collect", "$9.00 to collect"]

    home.click(css(".walker h3", text: "Mia"))
    pay_in_full(home, "Gran")
    expect home.texts(css("tbody .badge")) == ["Collected"]
    home.click("Home")
    expect home.is_visible("You have $36.00 to hand in to the school.")

    office.click("Payments")
    office.click("Receive all: Ann")
    expect stats(office)[0] == "Received: $36.00"
    office.click("Sponsors")
    expect column(office, 4) == ["$45.00"] and column(office, 5) == ["$36.00"]
  })
}
