import calls { Seen }
import test_tabs { BrowserTab, css }
import server/scenarios { wait }
import ../account { joined, signed_in }
import ../caps { per_lap }
import ../laps
import ../main { play }
import ../pledges { add_pledge }
import ../walkers { add_walker }
import ./reading { column, stats }

// A shop promises $1 a lap to each of these walkers, who are confirmed at these counts.
fn shops_statement(counts: [Int]) -> BrowserTab {
  admin = signed_in("admin")
  for number, walkers in counts.chunks(40) {
    teacher = joined("teacher{number}")
    for place in 0..walkers.size {
      id = add_walker(teacher, "Child {number * 40 + place}")
      _ = add_pledge(teacher, id, "Shop", per_lap(1.00))
    }
  }

  for i, row in admin.send(Server.laps.desk()) {
    admin.send(Server.laps.enter(Seen.of(row.tally), counts[i], true))
  }

  tab = admin.open_tab("/sponsors")
  tab.click("Shop")
  tab
}

fn has_paging(tab: BrowserTab) -> Bool {
  tab.is_visible("Next page") or tab.screen().contains("Rows per page")
}

test "a printed statement has every bill, from the first page or the last"
    with scenarios, test_tabs {
  set_time_limit(5m)
  (count, last_page, owed) = each((30, 2, "$300.00"), (400, 16, "$4,000.00"))
  play(() => {
    tab = shops_statement(List.filled(count, 10))
    for page in [1, last_page] {
      tab.click("Page {page}")
      on_screen = column(tab, 1)
      tab.set_printing(true)
      expect column(tab, 5).size == count and column(tab, 5).all(it => it == "$10.00")
      expect stats(tab)[2] == "Owes: {owed}" and not has_paging(tab)
      tab.set_printing(false)
      expect column(tab, 1) == on_screen and on_screen.size <= 25 and has_paging(tab)
    }
  })
}

fn cents_in(text: Str) -> Int {
  text.cut('$').1?.replace(",", "").replace(".", "").to_int() else panic("not an amount")
}

fn go_to_last_page(tab: BrowserTab) {
  while tab.is_visible("Next page") and tab.is_enabled("Next page") { tab.click("Next page") }
}

test "a statement's printed bills add up to what it owes, however it's paged or sorted"
    with scenarios, test_tabs {
  set_time_limit(5m)
  count = each(1, 25, 26, 51)
  play(() => {
    tab = shops_statement(List.filled_by(count, i => i + 1))
    for page_size in ["25", "10", "50", "100"] {
      if has_paging(tab) { tab.type("Rows per page", page_size) }
      tab.click("Laps")
      first = column(tab, 1)[0]
      go_to_last_page(tab)
      tab.set_printing(true)
      expect column(tab, 5).sum(it => cents_in(it)) == cents_in(stats(tab)[2])
      expect Set.of(column(tab, 1)).size == count and column(tab, 1)[0] == first
      expect not has_paging(tab)
      tab.set_printing(false)
    }
  })
}
