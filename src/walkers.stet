// The children whom a family has signed up to walk.
import calls { Edit, Seen }
import unicode
import server/backend { Tx, User }
import server/private_rows { Private }
import ../share/walking { ClassName, LapGoal, Laps, WalkerName }
import ./access
import ./pledges { Written }
import ./spelling
import ./state { State, Walker }
import ./stated

const max_walkers = 40

// What a family types about a walker.
pub data Profile { name: WalkerName, class_name: ClassName, lap_goal: LapGoal = 20 }

pub fn Profile.new(walker: Walker) -> Profile {
  Profile { name: walker.name, class_name: walker.class_name, lap_goal: walker.lap_goal }
}

// Classes are listed and filtered by name, so "3b " is saved as "3B". Capitals can make a name too
// long, since ß becomes SS, and then it's kept as it was typed.
fn Profile.to_walker(self) -> Walker {
  tidied = unicode.upper(spelling.tidy(@class_name))
  Walker { name: @name, class_name: ClassName.of(tidied) else @class_name, lap_goal: @lap_goal }
}

// Rule 14.
pub spec fn is_let_in(db: State, user: User, typed_code: Text?) -> Bool {
  saved = db.school_code else return true
  user.role >= stated.marshal_rank
    or (any id: Text { db.walkers.row(id)?.owner == user.id })
    or (typed_code is some(typed) and saved == state.for_organizers(spelling.plain_code(typed)))
}

export query needs_code(user: User, db: State) -> Bool {
  claim succeeds and result != is_let_in(db, user, none)

  access.needs_code(db, user)
}

export mutation add(
  user: User,
  edit db: State,
  edit tx: Tx,
  profile: Profile,
  school_code: Text? = none,
) -> Text {
  claim if succeeds { is_let_in(old db, user, school_code) } else { identical(db, old db) }
  claim if is_let_in(old db, user, school_code)
      and access.own_walkers(old db, user).size < stated.max_walkers {
    succeeds
  }

  access.check_may_add_walker(db, user, school_code)
  if access.own_walkers(db, user).size >= max_walkers {
    fail calls.invalid("An account can have up to {max_walkers} walkers.")
  }

  id = tx.new_id()
  db.walkers.insert(id, Private(user.id, profile.to_walker()))
  id
}

export mutation update(user: User, edit db: State, id: Text, change: Edit<Profile>) -> Profile {
  // An edit is no way to get a walker without the school code.
  claim every key: Text {
    db.walkers.row(key)?.owner == (old db).walkers.row(key)?.owner
  }

  family = access.check_may_change(db, user, id)
  saved = access.walker(db, user, id)
  typed = change.over(Profile(saved))
  walker = if typed.name == saved.name and typed.class_name == saved.class_name {
    Walker { ..saved, lap_goal: typed.lap_goal }
  } else {
    access.check_not_own_count(db, user, id, "change their name or class")
    typed.to_walker()
  }

  db.walkers.put(id, Private(family, walker))
  Profile(walker)
}

// All that's lost when a walker is removed, which the person has to have seen.
pub data Removal { profile: Profile, counted: Laps?, pledges: List<Written> }

fn removal_of(db: State, user: User, id: Str) -> Removal {
  Removal {
    profile: Profile(access.walker(db, user, id)),
    counted: db.counts.get(id)?.laps,
    pledges: access.pledge_ids(db, user, id).map(it => pledges.written(db, user, it)),
  }
}

export mutation remove(user: User, edit db: State, id: Text, seen: Seen<Removal>) {
  claim if succeeds { db.pledges.rows_with(it => it.walker, id).size() == 0 }

  access.check_may_remove(db, user, id)
  seen.check_unchanged(removal_of(db, user, id))
  if db.has_paying_sponsor(id) {
    fail calls.invalid("One of their sponsors has already paid.")
  }

  pledge_ids = db.pledges.all_with_key(it => it.walker, id).keys()
  spec original = db.pledges
  for done, pledge_id in pledge_ids {
    invariant every i in 0..done { db.pledges.row(pledge_ids[i]) is none }

    // Only this walker's promises go, so no sponsor who has paid loses one.
    invariant every key: Text {
      identical(db.pledges.row(key), original.row(key))
        or (db.pledges.row(key) is none and original.row(key)?.walker_id == id)
    }

    db.pledges.remove(pledge_id)
  }

  // None of their promises is left without a walker.
  spec left = db.pledges.rows_with(it => it.walker, id)
  prove every key: Text { not left.has(key) }
  prove if left.size() > 0 { left.has(left.keys()[0]) }
  prove left.size() == 0
  db.counts.remove(id)
  db.walkers.remove(id)
}
