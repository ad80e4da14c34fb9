import calls { Seen }
import test_tabs { BrowserTab, css, role }
import server/scenarios { TestClient, wait }
import ../../share/terms { max_pledges }
import ../helpers/accounts { joined, signed_in }
import ../helpers/requests {
  add_pledge, add_walker, confirm_laps, first_balance, pay_up, per_lap, remove_pledge,
}
import ../helpers/schools { shops_bills }
import ../helpers/screens { column, stats }
import ../laps
import ../main { play }
import ../treasury
import ../walkers

// A shop promises $1 a lap to each of these walkers, who are confirmed at these counts.
fn shops_statement(counts: [Int]) -> BrowserTab {
  tab = shops_bills(per_lap(1.00), counts).admin.open_tab("/sponsors")
  tab.click("Shop")
  tab
}

fn has_paging(tab: BrowserTab) -> Bool {
  tab.is_visible("Next page") or tab.screen().contains("Rows per page")
}

test "a printed statement has every bill, from the first page or the last"
    with scenarios, test_tabs {
  set_time_limit(5m)
  (count, last_page, owed) = each((30, 2, "$300.00"), (400, 16, "$4,000.00"))
  play(() => {
    tab = shops_statement(List.filled(count, 10))
    for page in [1, last_page] {
      tab.click("Page {page}")
      on_screen = column(tab, 1)
      tab.set_printing(true)
      expect column(tab, 5).size == count and column(tab, 5).all(it => it == "$10.00")
      expect stats(tab)[2] == "Owes: {owed}" and not has_paging(tab)
      tab.set_printing(false)
      expect column(tab, 1) == on_screen and on_screen.size <= 25 and has_paging(tab)
    }
  })
}

fn cents_in(text: Str) -> Int {
  text.cut('$').1?.replace(",", "").replace(".", "").to_int() else panic("not an amount")
}

fn go_to_last_page(tab: BrowserTab) {
  while tab.is_visible("Next page") and tab.is_enabled("Next page") { tab.click("Next page") }
}

test "a statement's printed bills add up to what it owes, however it's paged or sorted"
    with scenarios, test_tabs {
  set_time_limit(5m)
  count = each(1, 25, 26, 51)
  play(() => {
    tab = shops_statement(List.filled_by(count, i => i + 1))
    for page_size in ["25", "10", "50", "100"] {
      if has_paging(tab) { tab.type("Rows per page", page_size) }
      tab.click("Laps")
      first = column(tab, 1)[0]
      go_to_last_page(tab)
      tab.set_printing(true)
      expect column(tab, 5).sum(it => cents_in(it)) == cents_in(stats(tab)[2])
      expect Set.of(column(tab, 1)).size == count and column(tab, 1)[0] == first
      expect not has_paging(tab)
      tab.set_printing(false)
    }
  })
}

// Each of these families has a walker, and holds $10 from a sponsor of their own.
fn families_holding_money(count: Int) -> TestClient {
  admin = signed_in("admin")
  for number in 10..10 + count {
    family = joined("family{number}")
    id = add_walker(family, "Child {number}")
    _ = add_pledge(family, id, "Gran {number}", :flat(10.00))
    confirm_laps(admin, id, 10)
    pay_up(family, first_balance(family, id))
  }

  admin
}

test "To be handed in keeps its pages while it needs them" with scenarios, test_tabs {
  set_time_limit(2m)
  play(() => {
    tab = families_holding_money(26).open_tab("/payments")
    tab.type(css(".holders select"), "10")
    tab.click("Receive all: family10")
    expect tab.texts(css(".holders"))[0].contains("1–10 of 25")
    wait(1s)
    tab.click(css(".holders [aria-label='Page 3']"))
    expect tab.texts(css(".holders tbody b")) == List.filled_by(5, i => "family{31 + i}")
    expect stats(tab)[1] == "With families: $250.00"
  })
}

// Goes to the first page of the table that's in `area`, and counts the rows from there to its last.
fn reachable_rows(tab: BrowserTab, area: Str) -> Int {
  (previous, next) =
    (css("{area} [aria-label='Previous page']"), css("{area} [aria-label='Next page']"))
  while tab.is_visible(previous) and tab.is_enabled(previous) { tab.click(previous) }
  var count = tab.texts(css("{area} tbody tr")).size
  while tab.is_visible(next) and tab.is_enabled(next) {
    tab.click(next)
    count += tab.texts(css("{area} tbody tr")).size
  }

  count
}

test "a table's rows can all be reached as they go, at any size of page" with scenarios, test_tabs {
  set_time_limit(5m)
  (is_statement, page_size) = (each(false, true), each("10", "25", "50"))
  play(() => {
    admin = families_holding_money(27)
    walkers = admin.send(Server.laps.desk()).map(it => it.tally.walker_id)
    promises = walkers.map(id => add_pledge(admin, id, "A shop", :flat(1.00)))
    tab = admin.open_tab(if is_statement { "/sponsors" } else { "/payments" })
    if is_statement { tab.click("A shop") }
    area = if is_statement { "main" } else { ".holders" }
    tab.type(css("{area} select:not([aria-label='Sort by'])"), page_size)
    for left in reverse 1..27 {
      remove_pledge(admin, promises[left])
      holding = admin.send(Server.treasury.overview()).holders[0].holding
      admin.send(Server.treasury.receive_all(Seen.of(holding)))
      wait(2s)
      expect reachable_rows(tab, area) == left
    }
  })
}

test "the rows of every other table can all be reached" with scenarios, test_tabs {
  set_time_limit(5m)
  play(() => {
    admin = families_holding_money(26)
    tab = admin.open_tab("/")
    for (address, area, count) in [
      ("/laps", "main", 26),
      ("/all-walkers", "main", 26),
      ("/sponsors", "main", 26),
      ("/payments", ".listings", 26),
      ("/people", "main", 27),
    ] {
      tab.visit(address)
      expect reachable_rows(tab, area) == count
    }

    id = add_walker(joined("ann"), "Mia")
    for number in 0..max_pledges { _ = add_pledge(admin, id, "Sponsor {number}", :flat(1.00)) }
    confirm_laps(admin, id, 10)
    tab.visit("/walkers/{id}")
    for list in ["Promises", "Collection list"] {
      tab.click(role(:tab, list))
      expect reachable_rows(tab, "[role=tabpanel]") == max_pledges
    }
  })
}
