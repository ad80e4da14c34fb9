import server/scenarios
import ./forecast
import ./helpers/requests { change_pledge, per_lap, remove_walker }
import ./helpers/schools { School, small_school }
import ./main { play }
import ./pledges

fn School.grans_shares(self) -> List<Cents> { @grans_lines().map(it => it.bill.amount) }

test "an estimate goes by the goal, until the count passes that or is confirmed" with scenarios {
  play(() => {
    school = small_school()
    school.enter("Sam", 2)
    expect school.grans_shares() == [3000, 750, 2250]
    school.enter("Sam", 25)
    expect school.grans_shares() == [2400, 600, 3000]
    school.confirm("Sam", 2)
    expect school.grans_shares() == [4000, 1000, 400]
  })
}

test "a walker who leaves a sponsor frees their part of the cap" with scenarios {
  play(() => {
    school = small_school()
    if each(true, false) {
      remove_walker(school.bo, school.bo.send(Server.books.one(school.id("Sam"))))
    } else {
      change_pledge(school.bo, school.line("Sam", "Gran").pledge, "Nana", per_lap(2.00))
    }

    expect school.line("Mia", "Gran").bill.amount == 4000
  })
}

test "a family is told the names of only its own walkers" with scenarios {
  play(() => {
    school = small_school()
    expect school.ann.send(Server.books.one(school.id("Mia"))).lines[0].others
      == Others { count: 2, names: ["Leo"], earned: 4000 }
    expect school.bo.send(Server.books.one(school.id("Sam"))).lines[0].others
      == Others { count: 2, names: [], earned: 5000 }
  })
}

test "neither another family nor a marshal can read a walker's money" with scenarios {
  play(() => {
    school = small_school()
    id = school.id("Mia")
    for stranger in [copy school.bo, copy school.max] {
      expect stranger.send(Server.books.one(id)) fails e and e.kind is :not_found
      expect stranger.send(Server.forecast.by_lap(id)) fails e and e.kind is :not_found
      expect stranger.send(Server.pledges.family_sponsors(id)) fails e and e.kind is :not_found
    }
  })
}
