// What the project's tests share. Each step goes by the plan that the page would be showing.
import json
import random
import ../example
import ../listing/listing { Listing, Version }
import ../lists { Line }
import ../planning/planner { Priority }
import ../planning/real_scenes { RealScene }
import ../project { Project, Setup, Showing, with_strangers }
import ../rules/changes { Changes, Record, changes_for, record_of }
import ../rules/fixtures { files, files_on, sticks }
import ../rules/library { Library }
import ../rules/outline { Outline }
import ../rules/plan { Plan }

pub fn copied_example() -> Project {
  var project = example.first_visit()
  project.record = Frozen.of(Map.of(project.setup.sticks, stick => (stick.id, files("1 a"))))
  project
}

pub fn listed_on(capacities: [Int], listing: Str) -> Project {
  var project = Project { ..Project.empty(), setup: Setup { sticks: sticks(capacities) } }
  project.use_listing(files(listing), [])
  project
}

// A project in the middle of a month, with lists to carry out. Some have real formats and marks,
// and the others have sticks so full that planning again would often move something.
pub fn underway(edit rng: random.Rng) -> Project {
  var scene = if rng.below(3) == 0 { RealScene.draw(edit rng) } else { RealScene.tight(edit rng) }
  var project = Project {
    ..Project.empty(),
    setup: Setup { sticks: scene.sticks, marks: scene.marks, leaves_notes: rng.below(2) == 0 },
    listing: Frozen.of(scene.files),
    strangers: Frozen.of(scene.strangers),
  }

  if rng.below(4) > 0 {
    mark_all(edit project)
    scene.grow(edit rng)
    project.use_listing(scene.files, [])
  }

  for edit stick in project.setup.sticks { stick.is_away = rng.below(4) == 0 }
  if rng.below(3) == 0 { project.setup.priority = :fewest_cuts }
  project
}

pub fn showing_of(project: Project) -> Showing {
  outline = Frozen.of(Outline(Frozen.of(Library(project.listing.value)), project.setup.marks))
  all = with_strangers(project.setup.sticks, project.strangers.value)
  project.showing(project.basis().plan(outline, all, project.setup))
}

pub fn plan_of(project: Project) -> Plan { showing_of(project).plan }

pub fn loads_in(project: Project) -> List<Text> { plan_of(project).loads.map(files_on) }

pub fn changes_in(project: Project) -> List<Changes> {
  changes_for(plan_of(project), project.record.value)
}

pub fn lists_in(project: Project) -> List<List<Line>> {
  showing = showing_of(project)
  changes = changes_for(showing.plan, project.record.value)
  showing.plan.all_sticks()
    .map(at => lists.to_do(showing.plan, showing.basis.record.value, at, changes[at]))
}

pub fn mark_one(edit project: Project, id: Size) {
  project.mark_one_as_copied(id, showing_of(project))
}

pub fn mark_all(edit project: Project) { project.mark_as_copied(showing_of(project)) }

// Marks the sticks at these positions in turn, with a reload after each, and expects nothing else
// to change.
pub fn mark_in_order(edit project: Project, order: [Size]) {
  planned = record_of(plan_of(project))
  var expected = lists_in(project)
  for number in order {
    mark_one(edit project, project.setup.sticks[number].id)
    project = Project.from_backup(json.encode(project)) else panic("a backup was refused")
    expected[number] = []
    expect lists_in(project) == expected and record_of(plan_of(project)) == planned
  }
}

pub fn set_away(edit project: Project, id: Size, is_away: Bool) {
  project.set_away(id, is_away, showing_of(project))
}

pub fn check(edit project: Project, id: Size, found: Listing) {
  project.use_check(id, found, showing_of(project))
}

pub fn choose(edit project: Project, priority: Priority) {
  project.set_priority(priority, showing_of(project))
}

pub fn without_notes(record: Record) -> List<Listing> {
  record.values().map(held => held.filter((_, version) => version.note is none))
}

pub fn sizes_in(files: Listing) -> Listing {
  Map.of(files.keys(), path => (path, Version { size: files[path].size }))
}
