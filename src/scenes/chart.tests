import test_tabs { BrowserTab, css }
import server/scenarios { becomes_true }
import ../helpers/accounts { joined }
import ../helpers/requests { add_pledge, add_walker }
import ../helpers/schools { small_school }
import ../main { play }

fn headline(tab: BrowserTab) -> List<Text> { tab.texts(css(".gain, .outcome")) }

// The tops and heights of the highlighted bar's two parts, in cents below the top gridline.
fn next_bar(tab: BrowserTab) -> List<Text> {
  ["raised", "moved"].flat_map(part => {
    ["y", "height"].map(name => tab.attribute(css(".next .{part}"), name) else "")
  })
}

// Gran's other walkers earn $40 of her $60, so Mia fills that cap at lap 10. Joe's fills halfway
// through lap 23.
test "the chart shows each lap's worth, as one cap fills and then another"
    with scenarios, test_tabs {
  play(() => {
    school = small_school()
    tab = school.ann.open_tab(school.page("Mia"))
    expect tab.count(css(".lap")) == 30 and tab.count(css(".lap.done")) == 20
    expect tab.texts(css(".gridline")) == ["$0", "$1", "$2", "$3"]
    expect tab.texts(css(".tick")) == ["1", "5", "10", "15", "20", "25", "30"]
    expect tab.texts(css(".goal ~ .tick")) == ["20"]
    expect headline(tab) == ["$0.50", "Lap 21 takes the total from $65.00 to $66.23."]
    expect tab.is_visible("$0.73 of that rise isn't new money, but a bigger share of a full cap.")

    tab.type("Laps walked", "0")
    expect headline(tab) == ["$2.50", "Lap 1 takes the total from $25.00 to $27.50."]
    tab.type("Laps walked", "10")
    expect headline(tab) == ["$0.50", "Lap 11 takes the total from $50.00 to $51.79."]
    expect next_bar(tab) == ["250", "50", "121", "129"]
    expect tab.attribute(css(".next svg"), "viewBox") == "0 0 1 300"
    expect tab.attribute(css(".next"), "data-tip") == "Lap 11 raises $0.50, for a total of $51.79"
    tab.type("Laps walked", "22")
    expect headline(tab) == ["$0.25", "Lap 23 takes the total from $67.42 to $68.34."]
    tab.type("Laps walked", "23")
    expect headline(tab)[0] == "$0.00" and tab.screen().contains("find another sponsor")
  })
}

test "the chart follows the marshal's count as the child walks" with scenarios, test_tabs {
  play(() => {
    school = small_school()
    tab = school.ann.open_tab(school.page("Mia"))
    school.enter("Mia", 4)
    expect becomes_true(
      2s,
      () => headline(tab) == ["$2.50", "Lap 5 takes the total from $35.00 to $37.50."],
    )
  })
}

test "the chart copes with only flat sums, and goes as far as the last lap"
    with scenarios, test_tabs {
  play(() => {
    ann = joined("ann")
    mia = add_walker(ann, "Mia", 285)
    _ = add_pledge(ann, mia, "Pat", :flat(25.00))
    tab = ann.open_tab("/walkers/{mia}")
    expect headline(tab) == ["$0.00", "Lap 286 leaves the total at $25.00."]
    tab.click("Show more laps")
    expect tab.count(css(".lap")) == 300 and tab.is_disabled("Show more laps")
    tab.type("Laps walked", "300")
    expect tab.is_visible("That's as many laps as a marshal can count!")
  })
}
