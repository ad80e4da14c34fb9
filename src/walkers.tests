import server/scenarios { TestClient }
import ./account { joined }
import ./main { play }

// Returns the new walker's id.
pub fn add_walker(
  family: TestClient,
  name: Str,
  lap_goal: Int = 20,
  class_name: Str = "3B",
) -> Text {
  family.send(Server.walkers.add(Profile { name, class_name, lap_goal }))
}

test "a family sees its own walkers, and no others" with scenarios {
  play(() => {
    (ann, bo) = (joined("ann"), joined("bo"))
    _ = (add_walker(ann, "Mia"), add_walker(bo, "Sam"), add_walker(ann, "Leo"))
    expect ann.send(Server.walkers.mine()).map(it => Text(it.profile.name)) == ["Mia", "Leo"]
  })
}

test "an account can have 40 walkers, and no more" with scenarios {
  play(() => {
    teacher = joined("ann")
    for number in 1..=40 { _ = add_walker(teacher, "Child {number}") }
    expect add_walker(teacher, "One more") fails e
      and e.message == "An account can have up to 40 walkers."
  })
}
