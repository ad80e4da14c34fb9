import calls { Edit }
import test_tabs { css, open_tab }
import server/scenarios { wait }
import ../books
import ../helpers/accounts { join_by_form }
import ../helpers/requests { change_pledge, remove_pledge }
import ../helpers/schools { School, small_school }
import ../main { play }
import ../walkers { Profile }

test "a parent joins, and adds, edits and removes a walker" with scenarios, test_tabs {
  play(() => {
    tab = open_tab("/")
    join_by_form(tab, "ann")
    tab.click("Add a walker")
    tab.type("Walker's name", "Mia")
    tab.type("Class", "3b")
    tab.type("Lap goal", "0")
    tab.click("Add walker")
    expect tab.is_visible("Choose a goal of 1 to 300 laps.")
    tab.type("Lap goal", "12")
    tab.click("Add walker")
    expect tab.is_visible("Class 3B, aiming for 12 laps")

    tab.click("Edit walker")
    tab.type("Lap goal", "15")
    tab.click("Save")
    expect tab.is_visible("Class 3B, aiming for 15 laps")

    tab.click("Edit walker")
    tab.click("Remove walker")
    tab.click("Remove")
    expect tab.address() == "/" and tab.screen().contains("Add each child who's walking.")
  })
}

test "a walker isn't removed with a promise that replaced the one on the screen"
    with scenarios, test_tabs {
  play(() => {
    school = small_school()
    tab = school.admin.open_tab(school.page("Leo"))
    tab.click("Edit walker")
    tab.click("Remove walker")
    remove_pledge(school.ann, school.line("Leo", "Gran").pledge)
    school.promise("Kim", "Leo", :flat(500.00))
    tab.click("Remove")
    expect school.line("Leo", "Kim").bill.amount == 50_000
  })
}

type Meanwhile = new_promise | lost_promise | new_terms | new_sponsor | rename | count | sams_count

fn change_leo(school: School, change: Meanwhile) {
  (ann, leo) = (school.ann, school.id("Leo"))
  book = ann.send(Server.books.one(leo))
  gran = book.lines[0].pledge
  match change {
    :new_promise => school.promise("Kim", "Leo", :flat(5.00))
    :lost_promise => remove_pledge(ann, gran)
    :new_terms => change_pledge(ann, gran, "Gran", :flat(5.00))
    :new_sponsor => change_pledge(ann, gran, "Kim", gran.details.terms)
    :rename => {
      renaming = Edit.of(book.profile, Profile { ..book.profile, name: "Amy" })
      _ = ann.send(Server.walkers.update(leo, renaming))
    }
    :count => school.enter("Leo", 17)
    :sams_count => school.enter("Sam", 40)  // This changes only Leo's share of Gran's cap.
  }
}

test "a walker is removed just when all that goes with them is as it was seen"
    with scenarios, test_tabs {
  play(() => {
    (school, change) = (small_school(), each(Meanwhile.all))
    tab = school.admin.open_tab(school.page("Leo"))
    tab.click("Edit walker")
    tab.click("Remove walker")
    change_leo(school, change)
    wait(each(0s, 3s))
    tab.click("Remove")
    is_removed = school.ann.send(Server.books.mine()).size == 1
    expect is_removed == (change is :sams_count)
    if is_removed { return }

    wait(3s)
    tab.click("Remove walker")
    tab.click("Remove")
    expect school.ann.send(Server.books.mine()).size == 1
  })
}

test "the first screen has each of the family's totals and counts" with scenarios, test_tabs {
  play(() => {
    school = small_school()
    school.enter("Mia", 7)
    school.confirm("Leo", 10)
    tab = school.ann.open_tab("/")
    expect tab.texts(css(".walker h3")) == ["Mia", "Leo"]
    expect tab.texts(css(".total")) == ["$65.00", "$7.50"]
    expect tab.texts(css(".basis")) == ["from 3 sponsors, at 20 laps", "from 1 sponsor, at 10 laps"]
    expect tab.texts(css(".walker .status")) == ["7 laps so far", "10 laps confirmed"]
  })
}
