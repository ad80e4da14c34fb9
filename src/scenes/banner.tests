import test_tabs { css, open_tab }
import server/scenarios { wait }
import ../helpers/accounts { joined, signed_in }
import ../helpers/requests { add_pledge, add_walker }
import ../helpers/schools { after_the_walk, small_school }
import ../main { play }

test "an organizer sets a goal, and a family sees the school's progress" with scenarios, test_tabs {
  play(() => {
    school = small_school()
    school.enter("Sam", 7)
    school.confirm("Mia", 20)
    office = school.admin.open_tab("/")
    office.click("Set name, date and goal")
    office.type("Name", "Spring Walk")
    office.type("Date", "2027-03-12")
    office.type("Goal ($)", "380")
    office.click("Save")

    tab = school.bo.open_tab("/")
    expect tab.texts(css(".when span")) == ["Friday, March 12, 2027", "In 11 days"]
    expect tab.texts(css(".figures li")) == ["3 walkers", "3 sponsors", "27 laps walked"]
    expect tab.texts(css(".infield > *")) == ["$95", "expected of $380"]
    expect tab.attribute(css(".walked"), "stroke-dasharray") == "25 100"
    expect not tab.is_visible("Set name, date and goal")
    expect open_tab("/", browser: "visitor").is_visible("Spring Walk")
  })
}

test "the total is called raised once every count is confirmed" with scenarios, test_tabs {
  play(() => {
    expect after_the_walk().bo.open_tab("/").texts(css(".infield > *")) == ["$96.25", "raised"]
  })
}

test "when the day passes, the countdown ends but a make-up walker can go on"
    with scenarios, test_tabs {
  play(() => {
    tab = signed_in("admin").open_tab("/")
    tab.click("Set name, date and goal")
    tab.type("Date", "2027-03-01")
    tab.click("Save")
    expect tab.is_visible("Today!")
    tab.hide()
    wait(16h)
    tab.show()
    wait(2m)
    expect tab.texts(css(".when span")) == ["Monday, March 1, 2027"]
    ann = joined("ann")
    _ = add_pledge(ann, add_walker(ann, "Mia"), "Gran", :flat(5.00))
  })
}
