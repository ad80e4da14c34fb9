import server/scenarios { TestClient }
import ./forecast
import ./helpers/accounts { invited, joined, signed_in }
import ./helpers/requests {
  add_pledge, add_walker, change_pledge, confirm_laps, enter_laps, per_lap, remove_walker,
}
import ./main { play }
import ./pledges

pub data School {
  admin: TestClient,
  ann: TestClient,
  bo: TestClient,
  mia: Text,
  leo: Text,
  sam: Text,
}

// Ann has Mia and Leo, and Bo has their cousin Sam. If all reach their goals:
//
//                      Mia, 20 laps   Leo, 10 laps   Sam, 15 laps
//   Gran, up to $60    $2 a lap, $40  $1 a lap, $10  $2 a lap, $30   cut to $30, $7.50 and $22.50
//   Joe, up to $11.25  50c a lap, $10
//   Pat                $25 flat
pub fn small_school() -> School {
  (ann, bo) = (joined("ann"), joined("bo"))
  (mia, leo) = (add_walker(ann, "Mia", 20, "3B"), add_walker(ann, "Leo", 10, "1A"))
  sam = add_walker(bo, "Sam", 15, " 3b")
  _ = add_pledge(ann, mia, "Gran", per_lap(2.00, 60.00))
  _ = add_pledge(ann, leo, "Gran", per_lap(1.00, 60.00))
  _ = add_pledge(bo, sam, "Gran", per_lap(2.00, 100.00))
  _ = add_pledge(ann, mia, "Joe", per_lap(0.50, 11.25))
  _ = add_pledge(ann, mia, "Pat", :flat(25.00))
  School { admin: signed_in("admin"), ann, bo, mia, leo, sam }
}

pub fn School.line(self, walker_id: Str, sponsor: Str) -> Line {
  lines = @admin.send(Server.books.one(walker_id)).lines
  copy (lines.first_where(it => it.pledge.details.name == sponsor) else panic("no such sponsor"))
}

fn School.grans_shares(self) -> List<Cents> {
  [copy @mia, copy @leo, copy @sam].map(id => @line(id, "Gran").bill.amount)
}

test "an estimate goes by the goal, until the count passes that or is confirmed" with scenarios {
  play(() => {
    school = small_school()
    enter_laps(school.admin, school.sam, 2)
    expect school.grans_shares() == [3000, 750, 2250]
    enter_laps(school.admin, school.sam, 25)
    expect school.grans_shares() == [2400, 600, 3000]
    confirm_laps(school.admin, school.sam, 2)
    expect school.grans_shares() == [4000, 1000, 400]
  })
}

test "a walker who leaves a sponsor frees their part of the cap" with scenarios {
  play(() => {
    school = small_school()
    if each(true, false) {
      remove_walker(school.bo, school.bo.send(Server.books.one(school.sam)))
    } else {
      change_pledge(school.bo, school.line(school.sam, "Gran").pledge, "Nana", per_lap(2.00))
    }

    expect school.line(school.mia, "Gran").bill.amount == 4000
  })
}

test "a family is told the names of only its own walkers" with scenarios {
  play(() => {
    school = small_school()
    expect school.ann.send(Server.books.one(school.mia)).lines[0].others
      == Others { count: 2, names: ["Leo"], earned: 4000 }
    expect school.bo.send(Server.books.one(school.sam)).lines[0].others
      == Others { count: 2, names: [], earned: 5000 }
  })
}

test "neither another family nor a marshal can read a walker's money" with scenarios {
  play(() => {
    School { bo, mia, .. } = small_school()
    for stranger in [bo, invited("max", :marshal).0] {
      expect stranger.send(Server.books.one(mia)) fails e and e.kind is :not_found
      expect stranger.send(Server.forecast.by_lap(mia)) fails e and e.kind is :not_found
      expect stranger.send(Server.pledges.family_sponsors(mia)) fails e and e.kind is :not_found
    }
  })
}
