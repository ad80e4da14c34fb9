import test_tabs { BrowserTab, css }
import server/scenarios { wait }
import ../helpers/accounts { joined }
import ../helpers/requests { add_pledge, add_walker }
import ../helpers/schools { small_school }
import ../helpers/screens { column }
import ../main { play }

fn begin_promise(tab: BrowserTab, name: Str, contact: Str) {
  tab.click("Add a sponsor")
  tab.type("Sponsor's name", name)
  tab.type("Their email or phone", contact)
}

fn terms_shown(tab: BrowserTab) -> List<Text> { tab.texts(css("tbody .two-lines > span")) }

test "a walker enters each kind of promise, corrects one and removes one"
    with scenarios, test_tabs {
  play(() => {
    ann = joined("ann")
    tab = ann.open_tab("/walkers/{add_walker(ann, "Mia", 12)}")
    expect tab.screen().contains("No sponsors yet.")
    begin_promise(tab, "Pat", "415 555 0100")
    tab.click("A flat sum")
    tab.type("Amount ($)", "25")
    tab.click("Add promise")
    begin_promise(tab, "Joe", "joe@example.org")
    tab.type("For each lap ($)", ".75")
    tab.click("Add promise")
    begin_promise(tab, "Gran", "gran@example.org")
    tab.type("For each lap ($)", "2")
    tab.type("Cap ($), if any", "20")
    tab.click("Add promise")
    expect terms_shown(tab) == ["$25 flat", "$0.75 a lap", "$2 a lap, up to $20"]
    expect column(tab, 3) == ["$25.00", "$9.00", "$24.00"]
    expect column(tab, 4) == ["$25.00", "$9.00", "$20.00"] and tab.is_visible("The cap is reached.")

    tab.click("Edit Gran")
    tab.type("Cap ($), if any", "")
    tab.click("Save")
    tab.click("Edit Pat")
    tab.click("Remove promise")
    tab.click("Remove")
    expect column(tab, 4) == ["$9.00", "$24.00"]
  })
}

test "each mistake in a promise is explained, and what was typed stays" with scenarios, test_tabs {
  play(() => {
    ann = joined("ann")
    tab = ann.open_tab("/walkers/{add_walker(ann, "Mia")}")
    begin_promise(tab, " ", "555-0100")
    expect tab.screen().contains("Use the same email or phone that they gave their other walkers")
    tab.type("For each lap ($)", "-1")
    tab.click("Add promise")
    expect tab.is_visible("Enter a name of up to 60 characters.")
    expect tab.is_visible("Enter an amount from $0.01 to $10,000.")
    tab.type("Sponsor's name", "Gran")
    tab.type("For each lap ($)", "1")
    tab.click("Add promise")
    expect tab.texts(css(".field-error")) == [
      "Enter an email address, or a phone number with its area code. Put + before a country's code.",
    ]
    expect tab.value("Sponsor's name") == "Gran"
  })
}

test "a sister's sponsor is picked from a list, and comes under one cap" with scenarios, test_tabs {
  play(() => {
    school = small_school()
    tab = school.ann.open_tab(school.page("Leo"))
    tab.click("Add a sponsor")
    tab.type("Sponsor's name", "j")
    tab.click(css("[role=option]"))
    tab.click("Add promise")
    expect column(tab, 3) == ["$10.00", "$5.00"] and column(tab, 4) == ["$7.50", "$3.75"]
    expect tab.texts(css(".cap-note")) == [
      "$60 cap shared with Mia and 1 other walker, and split by earnings: $10 out of $80.",
      "$11.25 cap shared with Mia, and split by earnings: $5 out of $15.",
    ]
  })
}

test "an organizer picks from the walker's family's sponsors, and not their own"
    with scenarios, test_tabs {
  play(() => {
    school = small_school()
    _ = add_pledge(school.admin, add_walker(school.admin, "Zed"), "Joan", :flat(5.00))
    tab = school.admin.open_tab(school.page("Leo"))
    tab.click("Add a sponsor")
    tab.type("Sponsor's name", "Jo")
    expect tab.texts(css("[role=option] small")) == ["joe@example.org"]
  })
}

test "a walker is told when another family's lower cap holds" with scenarios, test_tabs {
  play(() => {
    school = small_school()
    tab = school.bo.open_tab(school.page("Sam"))
    expect terms_shown(tab) == ["$2 a lap, up to $100"] and column(tab, 4) == ["$22.50"]
    expect tab.screen()
      .contains("Another promise sets the cap. $60 cap shared with 2 other walkers")
  })
}

test "a promise is added once, whatever the network does" with scenarios, test_tabs {
  play(() => {
    ann = joined("ann")
    tab = ann.open_tab("/walkers/{add_walker(ann, "Mia")}")
    begin_promise(tab, "Gran", "gran@example.org")
    tab.set_network(each(:lost_request(1), :lost_reply(1), :repeat(5s)))
    tab.click("Add promise")
    wait(45s)
    expect column(tab, 4) == ["$20.00"] and not tab.is_visible("Add promise")
  })
}

test "a form that's open when the laps are confirmed is refused" with scenarios, test_tabs {
  play(() => {
    school = small_school()
    tab = school.ann.open_tab(school.page("Leo"))
    begin_promise(tab, "Pat", "pat@example.org")
    school.confirm("Leo", 9)
    wait(2s)
    tab.click("Add promise")
    expect tab.is_visible("Leo's laps are confirmed, so only an organizer can change this now.")
    tab.click("Cancel")
    expect not tab.is_visible(each("Add a sponsor", "Edit Gran", "Edit walker"))
  })
}
