// Plans a small library for the sticks A, B, C and so on. `held` has what each is recorded with, as
// in "5 a/x, 3 b", and `away` has the ids of those that are away.
import ../rules/changes { changes_for }
import ../rules/fixtures { files_on, recorded, sticks }
import ../rules/job { Job }
import ../rules/outline { Outline }
import ./planner { Priority, make_plan }

// Gives the files that each stick is to have, as in "a/x b".
pub fn divide(
  outline: Frozen<Outline>,
  capacities: [Int],
  held: [Text] = [],
  priority: Priority = :least_copying,
  away: [Size] = [],
) -> List<Text> {
  make_plan(Job(outline, sticks(capacities, away)), recorded(held), priority).loads.map(files_on)
}

// Gives each stick's changes, as in "-deleted +copied".
pub fn update(
  outline: Frozen<Outline>,
  capacities: [Int],
  held: [Text],
  priority: Priority = :least_copying,
) -> List<Text> {
  record = recorded(held)
  plan = make_plan(Job(outline, sticks(capacities)), record, priority)
  changes_for(plan, record).map(changes => {
    deleted = changes.to_delete.map((path, _) => "-{path}")
    (deleted + changes.to_copy.map((path, _) => "+{path}").sorted()).join(" ")
  })
}
