// The room that's set aside for notes, from one plan to the next.
import random
import ../listing/listing { total_size }
import ../planning/planner { make_plan }
import ../project { Project, Setup }
import ../rules/changes { record_of }
import ../rules/fixtures { files, sticks }
import ../rules/job { Job }
import ../rules/outline { with_notes }
import ./steps {
  listed_on, lists_in, loads_in, mark_all, mark_in_order, mark_one, plan_of, set_away,
  without_notes,
}

// Small files fill these sticks to the last few bytes, so room often has to be made for the notes.
fn brimming(seed: u64) -> Project {
  var rng = random.new(seed)
  listed = List.filled_by(
    rng.below(40),
    _ => "{rng.below(60)} f{rng.below(4)}/g{rng.below(3)}/x{rng.below(9)}",
  )
  all = sticks(List.filled_by(1 + rng.below(4), _ => 50 + rng.below(500)))
  var project = Project { ..Project.empty(), setup: Setup { sticks: all, leaves_notes: true } }
  project.use_listing(files(listed.join(", ")), [])
  project
}

test "on full sticks, a plan with notes leaves nothing to do once it's marked" (
  seed: u64,
  is_singly: Bool,
) {
  var project = brimming(seed)
  plan = plan_of(project)
  planned = record_of(plan)
  expect project.setup.sticks.all(stick => total_size(planned[stick.id]) <= stick.capacity)
  if is_singly {
    mark_in_order(edit project, plan.all_sticks())
  } else {
    mark_all(edit project)
    expect lists_in(project).all(lines => lines.is_empty())
  }

  // Nor is there next month, if the listing is the same.
  project.use_listing(copy project.listing.value, [])
  expect lists_in(project).all(lines => lines.is_empty())

  // With the box off, no room is set aside any more.
  project.set_notes(false)
  job = Job(with_notes(plan.outline, :off), project.setup.sticks)
  expect record_of(plan_of(project)) == record_of(make_plan(job, project.record.value))
}

test "after a stick is marked, a new name moves nothing unless a note outgrows its stick" (
  seed: u64,
  length: u8,
) {
  var project = brimming(seed)
  mark_one(edit project, 0)
  before = record_of(plan_of(project))
  name = "n".repeat(1 + length % 40)
  project.setup.sticks[0].name = name
  after = record_of(plan_of(project))
  expect project.setup.sticks.all(stick => total_size(after[stick.id]) <= stick.capacity)

  // The first stick's name is the only capital A in a note.
  would_fit = project.setup.sticks.all(stick => {
    longer = before[stick.id].get("WHERE.txt")?.note?.replace("A", name) else ""
    total_size(without_notes(before)[stick.id]) + longer.size <= stick.capacity
  })

  if would_fit { expect without_notes(after) == without_notes(before) }
}

test "a loan keeps the room that was made for notes, and unticking the box gives it back" {
  var project = listed_on([1122, 1000, 0], "600 a/x, 500 b/x")
  project.set_notes(true)
  set_away(edit project, 2, true)
  expect loads_in(project) == ["a/x", "b/x", ""] and project.setup.kept_note_room == 0
  project.set_notes(false)
  expect loads_in(project) == ["a/x b/x", "", ""]
}
