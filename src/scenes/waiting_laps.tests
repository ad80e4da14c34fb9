import calls { Seen }
import test_server { NetworkMode, every_time }
import test_tabs { BrowserTab, css }
import server/scenarios { kill, start, wait }
import ../books
import ../helpers/requests { remove_walker, seen_class, seen_tally }
import ../helpers/schools { School, mia, sam }
import ../helpers/screens { column, desk_for }
import ../laps { Tally }
import ../main { play }
import ../people

// Max has the desk open at class 3B, where Ann's Mia has 24 laps and Bo's Sam has 15.
data Track { school: School, tab: BrowserTab }

fn Track.new() -> Track {
  school = School([mia, sam])
  school.enter("Mia", 24)
  school.enter("Sam", 15)
  Track { tab: desk_for(school.max, "3B"), school }
}

fn Track.mias_tally(self) -> Seen<Tally> { seen_tally(@school.admin, @school.id("Mia")) }

// Mia's and Sam's, as the server has them.
fn Track.laps(self) -> List<Int> {
  @school.admin.send(Server.laps.desk()).map(row => Int(row.tally.laps else 0))
}

fn Track.tap(self, name: Str) { @tab.click("+1 lap for {name}") }

fn Track.reconnect(self) {
  @tab.set_network(:ok)
  wait(10s)
}

fn Track.waiting(self) -> List<Text> { @tab.texts(css(".waiting-laps li")) }

fn Track.notices(self) -> List<Text> { @tab.texts(css(".toast")).map(it => it.replace(" ×", "")) }

test "laps that are tapped while a reply is lost wait, and are then counted"
    with scenarios, test_tabs {
  play(() => {
    track = Track()
    tab = track.tab
    tab.set_network(:lost_reply(1))
    track.tap("Mia")
    tab.set_network(:offline)
    for name in ["Mia", "Mia", "Sam"] {
      wait(1m)
      track.tap(name)
    }

    (waiting, statuses) = (track.waiting(), column(tab, 4))
    decisions = [
      "Enter laps for Mia", "Confirm Mia", "Enter laps for Sam", "Confirm Sam", "Confirm class 3B",
    ]
    were_disabled = decisions.all(it => tab.is_disabled(it))
    was_told = tab.screen().contains("Keep this desk open.")
    if each(false, true) {
      kill()
      start([])
    }

    track.reconnect()
    expect track.laps() == [27, 16] and column(tab, 3) == ["27", "16"]
    expect waiting == ["3 laps for Mia", "1 lap for Sam"] and was_told and were_disabled
    expect statuses == ["3 laps waiting", "1 lap waiting"]
    expect not tab.screen().contains("waiting") and not tab.is_visible("Dismiss")
    tab.click("Confirm Mia")
    tab.click("Confirm class 3B")
    tab.click("Confirm")
    expect column(tab, 4) == ["Confirmed by max", "Confirmed by max"]
  })
}

test "a lap after lost replies is counted, as are those that are tapped offline"
    with scenarios, test_tabs {
  play(() => {
    track = Track()
    track.tab.set_network(:lost_reply(every_time))
    track.tap("Mia")
    wait(45s)
    track.tab.set_network(:ok)
    wait(3m)
    track.tap("Mia")
    expect track.laps() == [26, 15]

    track.tab.set_network(:offline)
    for _ in 0..3 {
      track.tap("Mia")
      wait(80s)
    }

    track.tab.set_network(:ok)
    track.tap("Mia")
    wait(5s)
    expect track.laps() == [30, 15] and column(track.tab, 3) == ["30", "15"]
  })
}

test "a notice says how many waiting laps were refused, until it's dismissed"
    with scenarios, test_tabs {
  (total, is_final, laps, notice) = each(
    (24, true, 24, "2 laps weren't counted for Mia. Their count was already confirmed."),
    (299, false, 300, "1 lap wasn't counted for Mia. A count can't go over 300 laps."),
  )
  play(() => {
    track = Track()
    track.tab.set_network(:offline)
    for name in ["Mia", "Mia", "Sam"] {
      track.tap(name)
      wait(1m)
    }

    track.school.admin.send(Server.laps.enter(track.mias_tally(), total, is_final))
    track.reconnect()
    expect track.laps() == [laps, 16] and track.notices() == [notice]
    expect (track.mias_tally().value.stage is :confirmed) == is_final
    track.tap("Sam")
    wait(5m)
    expect track.laps() == [laps, 17] and track.notices() == [notice]
    track.tab.click("Dismiss")
    wait(1s)
    expect track.notices().is_empty()
  })
}

test "each walker's refused laps get their own notice, even if the walker has gone"
    with scenarios, test_tabs {
  play(() => {
    school = School([mia, sam])
    School { admin, bo, max, .. } = school
    school.enter("Mia", 24)
    track = Track { school, tab: desk_for(max, "3B") }
    track.tab.set_network(:offline)
    for name in ["Mia", "Mia", "Sam"] { track.tap(name) }
    remove_walker(bo, bo.send(Server.books.one(school.id("Sam"))))
    _ = admin.send(Server.laps.confirm_class(seen_class(admin, "3B")))
    track.reconnect()
    expect school.counts() == ["Mia 24 by Organizer"] and track.waiting().is_empty()
    expect track.notices().sorted() == [
      "1 lap wasn't counted for Sam. That walker wasn't found. They may have been removed.",
      "2 laps weren't counted for Mia. Their count was already confirmed.",
    ]
  })
}

test "quick taps all count" with scenarios, test_tabs {
  play(() => {
    track = Track()
    track.tab.double_click("+1 lap for Mia")
    for name in ["Mia", "Sam", "Mia"] { track.tap(name) }
    expect track.laps() == [28, 16]
  })
}

test "waiting laps are added to a total that someone else has entered" with scenarios, test_tabs {
  play(() => {
    track = Track()
    track.tab.set_network(:offline)
    for _ in 0..2 { track.tap("Mia") }
    expect track.tab.is_enabled("Confirm Sam") and track.tab.is_enabled("Enter laps for Sam")
    track.school.enter("Mia", 40)
    track.reconnect()
    expect track.laps() == [42, 15] and track.notices().is_empty()
  })
}

test "a lap that was counted isn't called refused, and one that was refused stays so"
    with scenarios, test_tabs {
  play(() => {
    (track, was_confirmed) = (Track(), each(false, true))
    track.tab.set_network(:offline)
    if was_confirmed { track.confirm_or_reopen_mia() }
    track.tap("Mia")
    track.tab.set_network(:lost_reply(every_time))
    wait(5s)
    track.tab.set_network(:offline)
    wait(1m)
    track.confirm_or_reopen_mia()
    track.reconnect()
    expect track.laps() == [if was_confirmed { 24 } else { 25 }, 15]
    expect laps_in(track.notices(), "Mia") == if was_confirmed { 1 } else { 0 }
    expect not track.tab.screen().contains("saved after all")
  })
}

test "a lap that's tapped while the class is being fetched stops the question"
    with scenarios, test_tabs {
  play(() => {
    track = Track()
    track.tab.set_network(:late_reply(1s), only: "laps/desk")
    track.tab.click("Confirm class 3B")
    track.tab.set_network(:lost_request(every_time))
    track.tap("Mia")
    wait(45s)
    expect track.tab.count(css("dialog")) == 0
    track.reconnect()
    expect track.laps() == [25, 15] and column(track.tab, 4) == ["To confirm", "To confirm"]
  })
}

test "laps wait while the marshal signs in again, and are refused if they're demoted"
    with scenarios, test_tabs {
  play(() => {
    track = Track()
    track.tab.set_network(:offline)
    for _ in 0..2 { track.tap("Mia") }
    is_demoted = each(false, true)
    if is_demoted {
      track.school.admin.send(Server.people.set_role(track.school.max_id, :family))
    } else {
      for is_disabled in [true, false] {
        track.school.admin.send(Server.people.set_disabled(track.school.max_id, is_disabled))
      }
    }

    track.reconnect()
    if not is_demoted {
      track.tab.type("Email", "max@example.com")
      track.tab.type("Password", "a-password")
      track.tab.click("Sign in")
      wait(10s)
    }

    expect track.laps() == [if is_demoted { 24 } else { 26 }, 15]
    expect laps_in(track.notices(), "Mia") == if is_demoted { 2 } else { 0 }
  })
}

// ## Any taps, on any network

type Network = ok | offline | lost_requests | lost_replies | late_request | late_reply | repeat

type Step =
  | tap_mia
  | tap_sam
  | tap_on(Network)
  | switch_to(Network)
  | pause
  | restart
  | confirm_or_reopen_mia

fn Track.switch_to(self, network: Network) {
  mode: NetworkMode = match network {
    :ok => :ok
    :offline => :offline
    :lost_requests => :lost_request(every_time)
    :lost_replies => :lost_reply(every_time)
    :late_request => :late_request(40s)
    :late_reply => :late_reply(40s)
    :repeat => :repeat(40s)
  }

  @tab.set_network(mode, optional: true)
}

fn Track.confirm_or_reopen_mia(self) {
  seen = @mias_tally()
  if seen.value.stage is :confirmed {
    @school.admin.send(Server.laps.reopen(seen))
  } else {
    // A waiting lap may arrive between the look and the decision.
    @school.admin.send(Server.laps.confirm(seen)) catch e {
      expect e.code == "changed_elsewhere"
      @confirm_or_reopen_mia()
    }
  }
}

// Adds up the numbers that start those lines which name the walker.
fn laps_in(lines: [Text], name: Str) -> Int {
  lines
    .filter(it => it.contains("for {name}"))
    .sum(it => it.cut(' ').0.to_int() else panic("no number"))
}

// A tap whose reply is on its way may be both counted and waiting. The desk goes on sending while
// the server is asked, so what's waiting is read first. Otherwise a tap could slip between the two.
fn Track.expect_taps(self, tapped: [Text]) {
  waiting = @waiting()
  laps = @laps()
  for (name, counted) in [("Mia", laps[0] - 24), ("Sam", laps[1] - 15)] {
    settled = counted + laps_in(@notices(), name)
    expect settled <= tapped.count(it => it == name) <= settled + laps_in(waiting, name)
  }
}

fn play_steps(steps: [Step]) {
  play(() => {
    track = Track()
    var tapped = List<Text>()
    for step in steps {
      match step {
        :tap_on(network) | :switch_to(network) => track.switch_to(network)
        :pause => wait(45s)
        :restart => {
          kill()
          start([])
        }
        :confirm_or_reopen_mia => track.confirm_or_reopen_mia()
        :tap_mia | :tap_sam => {}
      }

      // Mia has no +1 once the desk has heard that she's confirmed.
      name = if step is :tap_sam { "Sam" } else { "Mia" }
      if step is :tap_mia | :tap_sam | :tap_on(_) and track.tab.is_visible("+1 lap for {name}") {
        track.tap(name)
        tapped.push(name)
      }

      wait(1s)
      track.expect_taps(tapped)
    }

    track.reconnect()
    wait(45s)
    expect track.waiting().is_empty()
    track.expect_taps(tapped)
    expect not track.notices().any(it => it.contains("Sam"))
  })
}

test "each tap is counted once, or is shown as waiting or not counted" (steps: [Step; 10])
    with scenarios, test_tabs {
  set_time_limit(5m)
  play_steps(steps)
}

// Sam's tap is sent and answered just as the test is reading the server's counts.
test "a tap that's queued behind a late reply is counted" with scenarios, test_tabs {
  play_steps([:tap_on(:late_reply), :tap_sam] + List.filled(8, Step.tap_mia))
}
