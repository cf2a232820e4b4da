import random
import ../planning/real_scenes { RealScene }
import ../rules/fixtures { files, recorded }
import ./steps { lists_in, mark_all, mark_in_order, plan_of, showing_of }

test "in any order, marking the example's sticks after a repack is like marking them all" {
  set_time_limit(120s)
  var project = example.first_visit()
  mark_all(edit project)
  project.listing = Frozen.of(example.next_month())
  project.setup.priority = :fewest_cuts
  var together = copy project
  mark_all(edit together)

  var waiting: List<Size> = [0, 1, 2, 3]
  order = [each(0..4), each(0..3), each(0..2), 0].map(pick => waiting.remove(pick))
  mark_in_order(edit project, order)
  expect project == together
}

test "marking a stick changes no other's lists, in any plan and any order" (
  seed: u64,
  priority: Priority,
  leaves_notes: Bool,
) {
  set_time_limit(120s)
  var rng = random.new(seed)
  var scene = RealScene.draw(edit rng)
  record = record_of(make_plan(scene.job()))
  scene.pass_month(edit rng)
  var project = Project {
    setup: Setup { sticks: scene.sticks, marks: scene.marks, priority, leaves_notes },
    listing: Frozen.of(scene.files),
    record: Frozen.of(record),
  }

  var order = scene.job().sticks_at_hand()
  rng.shuffle(edit order)
  mark_in_order(edit project, order)
  expect order.is_empty() or project.setup.priority == :least_copying
}

test "a thirteenth newcomer doesn't turn up in a list until all the sticks are marked together" {
  var project = Project.empty()
  for id in 0..26 {
    project.save_stick(Stick { id, name: "{id}", capacity: 10, format: :exact })
  }

  held = List.filled_by(26, id => "3 old{id}")
  project.use_listing(files((held + List.filled_by(13, n => "9 new{n}")).join(", ")), [])
  project.record = Frozen.of(recorded(held))
  expect plan_of(project).left_out.size == 1

  showing = showing_of(project)
  for id in 0..26 { project.mark_one_as_copied(id, showing) }
  expect lists_in(project).all(lines => lines.is_empty())
  mark_all(edit project)
  expect plan_of(project).left_out.is_empty()
}
