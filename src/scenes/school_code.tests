import test_tabs { BrowserTab, css }
import server/scenarios { TestClient, wait }
import ../helpers/accounts { invited, joined, signed_in }
import ../helpers/requests { add_walker, make_code, seen_setting }
import ../main { play }
import ../people

const no_code = "There's no school code, so anyone can add a walker."

fn begin_walker(tab: BrowserTab, name: Str) {
  tab.click("Add a walker")
  tab.type("Walker's name", name)
  tab.type("Class", "3B")
}

fn check_added(tab: BrowserTab, name: Str) {
  tab.click("Add walker")
  expect tab.texts(css("h1")) == [Text(name)]
}

fn code_of(organizer: TestClient) -> Text { seen_setting(organizer).value.code else "none" }

test "an organizer is offered a code, and replaces it and turns it off" with scenarios, test_tabs {
  play(() => {
    admin = signed_in("admin")
    tab = admin.open_tab("/")
    expect tab.is_visible(no_code)
    tab.click("Make a code")
    first = code_of(admin)
    expect tab.texts(css("code")) == [copy first] and not tab.is_visible(no_code)

    tab.click(each("Replace code", "Turn off code"))
    tab.click("Cancel")
    expect code_of(admin) == first
    tab.click("Replace code")
    tab.click("Replace")
    expect code_of(admin) != first and tab.texts(css("code")) == [code_of(admin)]

    tab.click("Turn off code")
    tab.click("Turn off")
    expect tab.is_visible(no_code) and code_of(admin) == "none"
  })
}

test "a code whose reply is lost is made, with no complaint" with scenarios, test_tabs {
  play(() => {
    admin = signed_in("admin")
    tab = admin.open_tab("/")
    tab.set_network(each(:lost_reply(1), :repeat(5s)))
    tab.click("Make a code")
    first = code_of(admin)
    wait(45s)
    expect tab.texts(css("code")) == [first] and not tab.screen().contains("changed")
  })
}

test "the form asks for the code once, and refuses beside that field" with scenarios, test_tabs {
  play(() => {
    (code, tab) = (make_code(signed_in("admin")), joined("bo").open_tab("/"))
    begin_walker(tab, "Leo")
    tab.click("Add walker")
    expect tab.texts(css(".field-error")) == ["Enter the code from the school's flyer."]
    tab.type("School code", "ABCDEFGHJK")
    tab.click("Add walker")
    expect tab.texts(css(".field-error"))
      == ["That isn't the school's code. Check the flyer, or ask an organizer."]
    expect tab.attribute("School code", "aria-invalid") == "true"
    tab.type("School code", "{code[..5]} - {code[5..]} ".lower_ascii())
    check_added(tab, "Leo")

    tab.click("Home")
    begin_walker(tab, "Sam")
    expect not tab.is_visible("School code")
    check_added(tab, "Sam")
  })
}

test "a form that's open when a code is made begins to ask for it" with scenarios, test_tabs {
  play(() => {
    tab = joined("bo").open_tab("/")
    begin_walker(tab, "Leo")
    expect not tab.is_visible("School code")
    code = make_code(signed_in("admin"))
    if each(true, false) { tab.click("Add walker") }
    wait(2s)
    tab.type("School code", code)
    check_added(tab, "Leo")
  })
}

test "nobody else's home screen has the code, and a marshal isn't asked" with scenarios, test_tabs {
  play(() => {
    (ann, (max, _)) = (joined("ann"), invited("max", :marshal))
    _ = add_walker(ann, "Mia")
    tab = each(ann, max).open_tab("/")
    expect not tab.is_visible(no_code)
    code = make_code(signed_in("admin"))
    wait(2s)
    begin_walker(tab, "Zoe")
    expect not tab.screen().contains(code) and not tab.screen().contains("School code")
    check_added(tab, "Zoe")
  })
}

test "an organizer who is demoted with the screen open isn't shown the next code"
    with scenarios, test_tabs {
  play(() => {
    (admin, (olga, olga_id)) = (signed_in("admin"), invited("olga", :organizer))
    (first, tab) = (make_code(admin), olga.open_tab("/"))
    expect tab.texts(css("code")) == [first]
    admin.send(Server.people.set_role(olga_id, :family))
    _ = make_code(admin)
    wait(5s)
    expect tab.count(css("code")) == 0 and tab.is_visible("Your walkers")
  })
}
