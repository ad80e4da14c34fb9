import test_tabs { css }
import server/scenarios { wait }
import ../helpers/requests { pay }
import ../helpers/schools { grans_bills }
import ../helpers/screens { stats }
import ../main { play }

test "a sponsor pays for one walker, then for all, and then too much for a family's two"
    with scenarios, test_tabs {
  play(() => {
    school = grans_bills()
    tab = school.ann.open_tab(school.page("Mia"))
    tab.click("Record payment: Gran")
    expect tab.value("Amount ($)") == "32.00"
    tab.type("Amount ($)", "10")
    tab.click("Save payment")

    office = school.admin.open_tab("/sponsors")
    office.click("Gran")
    office.click("Record payment for all")
    expect office.value("Amount ($)") == "50.00"
    office.type("Amount ($)", "25")
    office.click("Check")
    office.type("Note, if any", "No. 1042")
    office.click("Save payment")
    expect office.texts(css(".balance"))
      == ["$21.00 paid, $11.00 left", "$4.00 paid, $4.00 left", "$10.00 paid, $10.00 left"]
    expect office.texts(css(".credit"))[2]
      == "$4.00 · Check · Mar 1, 2027 Recorded by Organizer Part of $25.00 No. 1042 Void"

    wait(2s)
    tab.click("Record payment: Gran")
    tab.click("Mia and Leo together")
    expect tab.value("Amount ($)") == "15.00" and tab.count(css(".alert")) == 0
    tab.type("Amount ($)", "20")
    tab.click("Mia alone")
    expect tab.is_visible("That's $9.00 more than is left, which will be a gift to the school.")
    tab.click("Mia and Leo together")
    expect tab.is_visible("That's $5.00 more than is left, which will be a gift to the school.")
    tab.click("The extra is meant as a gift")
    tab.click("Save payment")
    expect tab.texts(css(".credit")) == [
      "$10.00 · Cash · Mar 1, 2027 Recorded by ann Void",
      "$11.00 · Check · Mar 1, 2027 Recorded by Organizer",
      "$11.00 · Cash · Mar 1, 2027 Recorded by ann Part of $20.00, with a gift of $5.00 Void",
    ]

    expect stats(tab)[..2] == ["To collect: $0.00", "Collected: $32.00"]
    expect not tab.is_visible("Record payment: Gran")
  })
}

test "only a family with several of a sponsor's bills is offered a choice"
    with scenarios, test_tabs {
  play(() => {
    school = grans_bills()
    (caller, walker) = each((copy school.bo, "Sam"), (copy school.admin, "Mia"))
    tab = caller.open_tab(school.page(walker))
    tab.click("Record payment: Gran")
    expect tab.is_visible("Save payment") and not tab.screen().contains("together")
  })
}

test "the form refuses nothing, too much and a long note" with scenarios, test_tabs {
  play(() => {
    school = grans_bills()
    tab = school.ann.open_tab(school.page("Mia"))
    tab.click("Record payment: Gran")
    tab.type("Amount ($)", "0")
    tab.type("Note, if any", "é".repeat(61))
    tab.click("Save payment")
    expect tab.texts(css(".field-error"))
      == ["Enter an amount of at least $0.01.", "Enter a note of up to 60 characters."]
    tab.type("Amount ($)", "10032.01")
    tab.type("Note, if any", "é".repeat(60))
    tab.click("Save payment")
    expect tab.texts(css(".field-error")) == ["Enter an amount of up to $10,032.00."]
    tab.type("Amount ($)", "10032")
    tab.click("The extra is meant as a gift")
    tab.click("Save payment")
    expect stats(tab)[1] == "Collected: $32.00"
  })
}

test "a form is stopped once if someone else has paid since it opened" with scenarios, test_tabs {
  play(() => {
    (school, is_for_both) = (grans_bills(), each(false, true))
    tab = school.ann.open_tab(school.page("Mia"))
    tab.click("Record payment: Gran")
    if is_for_both { tab.click("Mia and Leo together") }
    tab.type("Amount ($)", "9")
    pay(school.admin, school.one_bill(if is_for_both { "Leo" } else { "Mia" }), 4.00)
    wait(each(0s, 5s))
    tab.click("Save payment")
    expect tab.screen().contains("changed") and school.left_to_pay().sum() == 5600
    wait(2s)
    tab.click("Save payment")
    expect school.left_to_pay() == if is_for_both { [2400, 300, 2000] } else { [1900, 800, 2000] }
  })
}
