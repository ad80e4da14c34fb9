import test_tabs
import server/scenarios { becomes_true, wait }
import ../helpers/accounts { invited, joined, signed_in }
import ../helpers/requests { add_walker, enter_laps, seen_tally }
import ../helpers/screens { column, stats }
import ../main { play }

test "a marshal tallies, enters, confirms and reopens counts" with scenarios, test_tabs {
  play(() => {
    (ann, (max, _)) = (joined("ann"), invited("max", :marshal))
    tab = max.open_tab("/")
    tab.click("Lap desk")
    expect tab.is_visible("Nobody has signed up to walk yet.")
    _ = (add_walker(ann, "Mia"), add_walker(max, "Zed"), add_walker(ann, "Leo"))
    wait(2s)
    for _ in 0..2 {
      tab.click("+1 lap for Leo")
      wait(2s)
    }

    tab.click("Enter laps for Mia")
    tab.type("Laps completed", "1700")
    tab.click("Save and confirm")
    expect tab.is_visible("Enter from 0 to 300 laps.")
    tab.type("Laps completed", "17")
    tab.click("Save and confirm")
    expect column(tab, 1) == ["Leo", "Mia", "Zed"] and column(tab, 3) == ["2", "17", "–"]
    expect column(tab, 4) == ["To confirm", "Confirmed by max", "Not counted"]
    expect tab.is_visible("Another marshal counts your walker")

    tab.click("Confirm Leo")
    expect stats(tab) == ["Laps walked: 19", "Not counted: 1", "To confirm: 0", "Confirmed: 2"]
    tab.click("Reopen Mia")
    wait(1s)
    tab.click("Enter laps for Mia")
    tab.type("Laps completed", "16")
    tab.click("Save")
    expect column(tab, 3) == ["2", "16", "–"]
    expect column(tab, 4) == ["Confirmed by max", "To confirm", "Not counted"]
  })
}

test "a count that changes while Confirm is on its way isn't confirmed" with scenarios, test_tabs {
  play(() => {
    (mia, admin) = (add_walker(joined("ann"), "Mia"), signed_in("admin"))
    enter_laps(admin, mia, 12)
    tab = invited("max", :marshal).0.open_tab("/laps")
    tab.set_network(:late_request(2s))
    tab.click("Confirm Mia")
    enter_laps(admin, mia, 120)
    expect becomes_true(10s, () => tab.screen().contains("Mia's count has just changed."))
    expect seen_tally(admin, mia).value.stage is :counting
  })
}

test "a lap is tallied once, whatever the network does" with scenarios, test_tabs {
  play(() => {
    _ = add_walker(joined("ann"), "Mia")
    tab = signed_in("admin").open_tab("/laps")
    tab.set_network(each(:lost_request(1), :lost_reply(1), :repeat(5s)))
    tab.click("+1 lap for Mia")
    wait(45s)
    expect column(tab, 3) == ["1"]
  })
}

test "a family has no link to the desk, and is told why if they go there"
    with scenarios, test_tabs {
  play(() => {
    tab = joined("ann").open_tab("/")
    expect not tab.is_visible("Lap desk")
    tab.visit("/laps")
    expect tab.is_visible("Only a marshal can count laps.")
  })
}
