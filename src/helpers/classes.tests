// A school whose classes are ready to be confirmed, and what can change in it meanwhile.
import calls { Edit }
import ../books
import ../laps
import ../walkers { Profile }
import ./requests { add_lap, add_walker, move_walker, per_lap, remove_walker, seen_tally }
import ./schools { Child, School, leo, mia, sam }

// In class 3B, Mia and Sam are counted, Zoe is absent and Eli is confirmed. Leo is in 1A.
pub fn at_the_finish() -> School {
  school = School([
    mia,
    sam,
    Child { name: "Zoe", parent: "bo" },
    Child { name: "Eli", parent: "cy" },
    Child { ..leo, class_name: "1A" },
  ])
  school.add_grans_promises()
  school.promise("Pat", "Zoe", :flat(25.00))
  school.promise("Joe", "Zoe", per_lap(1.00))
  school.promise("Kim", "Eli", per_lap(1.00))
  school.enter("Mia", 24)
  school.enter("Sam", 15)
  school.confirm("Eli", 18)
  school.enter("Leo", 12)
  school
}

pub type Meanwhile =
  | lap_for_sam
  | lap_for_zoe
  | ivy_joins
  | leo_joins
  | zoe_leaves
  | zoe_is_removed
  | zoe_is_renamed
  | mia_is_confirmed
  | eli_is_reopened
  | sam_is_changed_back

pub fn change_class(school: School, meanwhile: Meanwhile) {
  (admin, bo, zoe) = (school.admin, school.bo, school.id("Zoe"))
  match meanwhile {
    :lap_for_sam => add_lap(admin, school.id("Sam"))
    :lap_for_zoe => add_lap(admin, zoe)
    :ivy_joins => _ = add_walker(school.parent("Eli"), "Ivy")
    :leo_joins => move_walker(admin, school.id("Leo"), "3B")
    :zoe_leaves => move_walker(bo, zoe, "1A")
    :zoe_is_removed => remove_walker(bo, bo.send(Server.books.one(zoe)))
    :zoe_is_renamed => {
      was = bo.send(Server.books.one(zoe)).profile
      _ = bo.send(Server.walkers.update(zoe, Edit.of(was, Profile { ..was, name: "Ivy" })))
    }
    :mia_is_confirmed => school.confirm("Mia", 24)
    :eli_is_reopened => admin.send(Server.laps.reopen(seen_tally(admin, school.id("Eli"))))
    :sam_is_changed_back => for laps in [16, 15] { school.enter("Sam", laps) }
  }
}
