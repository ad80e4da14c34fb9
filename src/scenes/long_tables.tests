import calls { Seen }
import test_tabs { BrowserTab, css }
import server/scenarios { TestClient, wait }
import ../account { joined, signed_in }
import ../books
import ../caps { per_lap }
import ../collecting { balance_of, pay_up }
import ../laps { confirm_laps }
import ../main { play }
import ../pledges { add_pledge }
import ../walkers { add_walker }
import ./reading { column, stats }

// A shop promises $1 a lap to each of these walkers, who are confirmed at these counts.
fn shops_statement(counts: [Int]) -> BrowserTab {
  admin = signed_in("admin")
  for number, walkers in counts.chunks(40) {
    teacher = joined("teacher{number}")
    for place in 0..walkers.size {
      id = add_walker(teacher, "Child {number * 40 + place}")
      _ = add_pledge(teacher, id, "Shop", per_lap(1.00))
    }
  }

  for i, row in admin.send(Server.laps.desk()) {
    admin.send(Server.laps.enter(Seen.of(row.tally), counts[i], true))
  }

  tab = admin.open_tab("/sponsors")
  tab.click("Shop")
  tab
}

fn has_paging(tab: BrowserTab) -> Bool {
  tab.is_visible("Next page") or tab.screen().contains("Rows per page")
}

test "a printed statement has every bill, from the first page or the last"
    with scenarios, test_tabs {
  set_time_limit(5m)
  (count, last_page, owed) = each((30, 2, "$300.00"), (400, 16, "$4,000.00"))
  play(() => {
    tab = shops_statement(List.filled(count, 10))
    for page in [1, last_page] {
      tab.click("Page {page}")
      on_screen = column(tab, 1)
      tab.set_printing(true)
      expect column(tab, 5).size == count and column(tab, 5).all(it => it == "$10.00")
      expect stats(tab)[2] == "Owes: {owed}" and not has_paging(tab)
      tab.set_printing(false)
      expect column(tab, 1) == on_screen and on_screen.size <= 25 and has_paging(tab)
    }
  })
}

fn cents_in(text: Str) -> Int {
  text.cut('$').1?.replace(",", "").replace(".", "").to_int() else panic("not an amount")
}

fn go_to_last_page(tab: BrowserTab) {
  while tab.is_visible("Next page") and tab.is_enabled("Next page") { tab.click("Next page") }
}

test "a statement's printed bills add up to what it owes, however it's paged or sorted"
    with scenarios, test_tabs {
  set_time_limit(5m)
  count = each(1, 25, 26, 51)
  play(() => {
    tab = shops_statement(List.filled_by(count, i => i + 1))
    for page_size in ["25", "10", "50", "100"] {
      if has_paging(tab) { tab.type("Rows per page", page_size) }
      tab.click("Laps")
      first = column(tab, 1)[0]
      go_to_last_page(tab)
      tab.set_printing(true)
      expect column(tab, 5).sum(it => cents_in(it)) == cents_in(stats(tab)[2])
      expect Set.of(column(tab, 1)).size == count and column(tab, 1)[0] == first
      expect not has_paging(tab)
      tab.set_printing(false)
    }
  })
}

// Each of these families has a walker, and holds $10 from a sponsor of their own.
fn families_holding_money(count: Int) -> TestClient {
  admin = signed_in("admin")
  for number in 10..10 + count {
    family = joined("family{number}")
    id = add_walker(family, "Child {number}")
    _ = add_pledge(family, id, "Gran {number}", :flat(10.00))
    confirm_laps(admin, id, 10)
    pay_up(family, balance_of(family.send(Server.books.one(id)).lines[0].bill))
  }

  admin
}

test "To be handed in keeps its pages while it needs them" with scenarios, test_tabs {
  set_time_limit(2m)
  play(() => {
    tab = families_holding_money(26).open_tab("/payments")
    tab.type(css(".holders select"), "10")
    tab.click("Receive all: family10")
    expect tab.texts(css(".holders"))[0].contains("1–10 of 25")
    wait(1s)
    tab.click(css(".holders [aria-label='Page 3']"))
    expect tab.texts(css(".holders tbody b")) == List.filled_by(5, i => "family{31 + i}")
    expect stats(tab)[1] == "With families: $250.00"
  })
}
