// The children whom a family has signed up to walk.
import calls
import server/backend { Tx, User }
import server/private_rows { Private }
import ../share/walking { ClassName, LapGoal, WalkerName }
import ./access
import ./state { State, Walker }

const max_walkers = 40

// What a family types about a walker.
pub data Profile { name: WalkerName, class_name: ClassName, lap_goal: LapGoal = 20 }

pub data Summary { key id: Text, profile: Profile }

fn Profile.new(walker: Walker) -> Profile {
  Profile { name: walker.name, class_name: walker.class_name, lap_goal: walker.lap_goal }
}

fn Profile.to_walker(self) -> Walker {
  Walker { name: @name, class_name: @class_name, lap_goal: @lap_goal }
}

export query mine(user: User, db: State) -> List<Summary> {
  access.own_walkers(db, user).map((id, walker) => Summary { id, profile: Profile(walker) })
}

export mutation add(user: User, edit db: State, edit tx: Tx, profile: Profile) -> Text {
  if access.own_walkers(db, user).size >= max_walkers {
    fail calls.invalid("An account can have up to {max_walkers} walkers.")
  }

  id = tx.new_id()
  db.walkers.insert(id, Private(user.id, profile.to_walker()))
  id
}
