import test_tabs { BrowserTab, css }
import server/scenarios { becomes_true, kill, start, wait }
import ../helpers/classes { Meanwhile, at_the_finish, change_class }
import ../helpers/requests { add_lap, add_walker, enter_laps, move_walker, pay, seen_class }
import ../helpers/schools { School, mia, sam }
import ../helpers/screens { column, desk_for, stats, toggle }
import ../laps
import ../main { play }

fn question(tab: BrowserTab) -> Text { tab.texts(css("dialog p")).join(" ") }

fn has_button(tab: BrowserTab) -> Bool {
  tab.texts(css("button")).any(it => it.starts_with("Confirm class"))
}

test "two classes are confirmed, and their sponsor's bills fall due" with scenarios, test_tabs {
  play(() => {
    school = at_the_finish()
    (tab, before) = (desk_for(school.max, "3B"), school.desk())
    tab.click("Confirm class 3B")
    expect question(tab)
      == "This confirms 3 walkers, with 39 laps in all. Absent, and getting 0 laps: Zoe."
    tab.click("Cancel")
    expect school.desk() == before

    tab.click("Confirm class 3B")
    tab.click("Confirm")
    expect tab.is_visible("3 walkers were confirmed in class 3B.") and not has_button(tab)
    expect column(tab, 1) == ["Eli", "Mia", "Sam", "Zoe"]
    expect column(tab, 3) == ["18", "24", "15", "0"]
    expect column(tab, 4)
      == ["Confirmed by Organizer", "Confirmed by max", "Confirmed by max", "Confirmed by max"]
    expect school.counts()[4] == "Leo 12"
    zoes = school.bo.open_tab(school.page("Zoe"))
    expect zoes.texts(css("tbody .badge")) == ["To collect", "Nothing owed"]  // Pat's and Joe's
    expect stats(zoes)[0] == "To collect: $25.00"
    statement = school.admin.open_tab("/sponsors")
    statement.click("Gran")
    expect column(statement, 6) == List.filled(3, Text("Waiting for 1 count"))
    expect stats(statement)[4] == "To collect: $0.00"

    office = desk_for(school.admin, "1A")
    office.click("Confirm class 1A")
    expect question(office) == "This confirms 1 walker, with 12 laps in all."
    office.click("Confirm")
    expect office.is_visible("1 walker was confirmed in class 1A.")
    wait(2s)
    expect column(statement, 5) == ["$32.00", "$8.00", "$20.00"]
    expect column(statement, 6) == List.filled(3, Text("To collect"))
    expect stats(statement)[4] == "To collect: $60.00"
    pay(school.ann, school.one_bill("Mia"), 10.00)
    wait(2s)
    expect stats(statement)[4] == "To collect: $50.00"

    confirmed = school.desk()
    kill()
    start([])
    statement.reload()
    expect school.desk() == confirmed and column(statement, 5) == ["$32.00", "$8.00", "$20.00"]
    expect stats(statement)[2..] == ["Owes: $60.00", "Collected: $10.00", "To collect: $50.00"]
  })
}

// With the wait, the page has heard of the change before Max accepts.
test "if the class changes while the question is open, it's asked again" with scenarios, test_tabs {
  (meanwhile, figures, sams) = each<(Meanwhile, Str, Str)>(
    (:lap_for_sam, "3 walkers, with 40 laps in all. Absent, and getting 0 laps: Zoe.", "16"),
    (:lap_for_zoe, "3 walkers, with 40 laps in all.", "15"),
    (:ivy_joins, "4 walkers, with 39 laps in all. Absent, and getting 0 laps: Ivy and Zoe.", "15"),
    (:zoe_leaves, "2 walkers, with 39 laps in all.", "15"),
  )
  play(() => {
    school = at_the_finish()
    tab = desk_for(school.max, "3B")
    tab.click("Confirm class 3B")
    change_class(school, meanwhile)
    changed = school.desk()
    wait(each(0s, 5s))
    tab.click("Confirm")
    expect school.desk() == changed
    expect question(tab) == "Class 3B has just changed. This confirms {figures}"
    tab.click("Confirm")
    expect school.counts()[..2] == ["Mia 24 by max", "Sam {sams} by max"] and not has_button(tab)
  })
}

test "a lap before the question, or in another class, doesn't stop it" with scenarios, test_tabs {
  play(() => {
    school = at_the_finish()
    tab = desk_for(school.max, "3B")
    change_class(school, :lap_for_sam)
    wait(each(0s, 5s))
    tab.click("Confirm class 3B")
    add_lap(school.admin, school.id("Leo"))
    wait(5s)
    tab.click("Confirm")
    expect school.counts()
      == ["Mia 24 by max", "Sam 16 by max", "Zoe 0 by max", "Eli 18 by Organizer", "Leo 13"]
  })
}

test "a walker who is moved out and back doesn't stop it" with scenarios, test_tabs {
  play(() => {
    school = School([mia, sam])
    school.enter("Mia", 24)
    tab = desk_for(school.max, "3B")
    tab.click("Confirm class 3B")
    pause = each(0s, 5s)
    for class_name in ["1A", "3B"] {
      move_walker(school.bo, school.id("Sam"), class_name)
      wait(pause)
    }

    tab.click("Confirm")
    expect tab.count(css("dialog")) == 0 and tab.is_visible("2 walkers were confirmed in class 3B.")
    expect school.counts() == ["Mia 24 by max", "Sam 0 by max"]
  })
}

test "a marshal is told if another has confirmed the class first" with scenarios, test_tabs {
  play(() => {
    school = at_the_finish()
    (tab, has_accepted) = (desk_for(school.max, "3B"), each(false, true))
    tab.click("Confirm class 3B")
    if has_accepted {
      tab.set_network(:late_request(2s))
      tab.click("Confirm")
    }

    _ = school.admin.send(Server.laps.confirm_class(seen_class(school.admin, "3B")))

    // Stet closes a question whose button has gone.
    notice = if has_accepted {
      "Class 3B has just changed. There's nobody left for you to confirm."
    } else {
      "This page changed before you could answer “Confirm class 3B?”"
    }

    expect becomes_true(10s, () => tab.is_visible(notice)) and tab.count(css("dialog")) == 0
    expect school.counts()[0] == "Mia 24 by Organizer"
  })
}

test "the button needs just one class, and takes in walkers who are hidden"
    with scenarios, test_tabs {
  play(() => {
    school = at_the_finish()
    tab = school.max.open_tab("/laps")
    expect not has_button(tab)
    for class_name in ["3B", "1A"] { toggle(tab, "Class", class_name) }
    expect not has_button(tab)
    toggle(tab, "Class", "1A")
    toggle(tab, "Status", "Confirmed")
    expect column(tab, 1) == ["Eli"]
    tab.click("Confirm class 3B")
    tab.click("Confirm")
    expect column(tab, 1) == ["Eli", "Mia", "Sam", "Zoe"]
  })
}

test "a class can have any name, and all of its absent walkers are named"
    with scenarios, test_tabs {
  play(() => {
    (school, class_name) = (at_the_finish(), each("3B, EAST", "3/4: A;B|C", "É 100%", "3"))
    ids = ["Eve", "Al", "Di", "Cal", "Bea", "Nil"].map(it => {
      add_walker(school.parent("Eli"), it, class_name: class_name)
    })

    enter_laps(school.admin, ids[5], 0)  // A count of 0 isn't an absence.
    tab = desk_for(school.max, class_name)
    tab.click("Confirm class {class_name}")
    expect question(tab)
      == "This confirms 6 walkers, with 0 laps in all. Absent, and getting 0 laps: Al, Bea, Cal, Di and Eve."
    tab.click("Confirm")
    expect stats(tab)[1..] == ["Not counted: 1", "To confirm: 3", "Confirmed: 7"]
  })
}

test "a marshal is told that their own walkers are left for another" with scenarios, test_tabs {
  play(() => {
    school = at_the_finish()
    enter_laps(school.admin, add_walker(school.max, "Zed"), 9)
    _ = add_walker(school.max, "Una")
    tab = desk_for(school.max, "3B")
    tab.click("Confirm class 3B")
    left = "Another marshal has to confirm Una and Zed, from your own account."
    expect question(tab)
      == "This confirms 3 walkers, with 39 laps in all. {left} Absent, and getting 0 laps: Zoe."
    tab.click("Confirm")
    expect tab.is_visible("3 walkers were confirmed in class 3B.")
    expect tab.is_visible(left) and not has_button(tab) and school.counts()[5..] == ["Zed 9", "Una"]
  })
}

test "a class of 60 is confirmed once, whatever the network does" with scenarios, test_tabs {
  set_time_limit(2m)
  play(() => {
    school = at_the_finish()
    for number in 0..60 {
      parent = school.parent(if number < 30 { "Sam" } else { "Eli" })
      enter_laps(school.admin, add_walker(parent, "Child {number}", 20, "5C"), 20)
    }

    tab = desk_for(school.max, "5C")
    tab.type(css("input[type=search]"), "Child 42")
    wait(1s)
    expect column(tab, 1) == ["Child 42"]
    tab.click("Confirm class 5C")
    expect question(tab) == "This confirms 60 walkers, with 1,200 laps in all."
    tab.set_network(each(:lost_reply(1), :lost_reply(3), :lost_request(1), :repeat(5s)))
    tab.click("Confirm")
    expect becomes_true(40s, () => tab.is_visible("60 walkers were confirmed in class 5C."))
    wait(45s)
    expect school.counts()[5..] == List.filled_by(60, number => "Child {number} 20 by max")
    expect tab.count(css("dialog")) == 0
  })
}
