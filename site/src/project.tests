import random
import ./example
import ./listing/listing { Version, total_size }
import ./lists { Line }
import ./planning/model { Model }
import ./planning/real_scenes { RealScene }
import ./rules/changes { Changes, changes_for }
import ./rules/fixtures { files, files_on, recorded, sticks }
import ./rules/library { Library }

fn copied_example() -> Project {
  var project = example.first_visit()
  project.record = Frozen.of(Map.of(project.setup.sticks, stick => (stick.id, files("1 a"))))
  project
}

test "a removed stick takes its record along, so the next to have its id starts empty" {
  var project = copied_example()
  project.remove_stick(1)
  expect project.setup.unused_id() == 1
  expect project.record.keys() == [0, 2, 3]
}

test "a new listing keeps the marks and the record" {
  var project = Project { ..copied_example(), listing: Frozen.of(files("1 a")) }
  project.setup.is_example = each(false, true)
  project.use_listing(files("2 b"), [])
  setup = Setup { ..copied_example().setup, is_example: false }
  expect project == Project { ..copied_example(), setup, listing: Frozen.of(files("2 b")) }
}

test "the preview names the marks that are lost once the listing is used" {
  var project = copied_example()
  project.setup.is_example = each(false, true)
  if each(false, true) { project.listing = Frozen.of(files("1 a")) }
  next = files("2 Manuals/MDN/x, 2 Courses")
  previewed = project.marks_lost_by(next)
  project.use_listing(next, [])
  expect previewed == project.setup.marks.lost_in(next)
}

test "one's own listing keeps only the sticks of the example" {
  var project = copied_example()
  project.use_listing(files("5 index.html"), [])
  expect project.setup == Setup { sticks: example.first_visit().setup.sticks }
  expect project.record.is_empty()
}

test "a backup with a path that leaves the library is refused" {
  backup = json.encode(copied_example())
  expect Project.from_backup(backup) == copied_example()
  expect Project.from_backup(backup.replace(`"a"`, each(`"../a"`, `"/a"`, `"a\nb"`))) is none
}

test "a backup that lists a folder as a file is refused" {
  backup = json.encode(Project { ..Project.empty(), listing: Frozen.of(files("1 a/x, 2 b")) })
  expect Project.from_backup(backup) is not none
  expect Project.from_backup(backup.replace(`"b"`, `"a"`)) is none
}

test "a backup that passes a listed file off as a note is refused" {
  backup = json.encode(Project { ..Project.empty(), listing: Frozen.of(files("1 a")) })
  expect Project.from_backup(backup) is not none
  expect Project.from_backup(backup.replace(`"size":1`, `"size":1,"note":"x"`)) is none
}

test "a backup keeps the notes' room, and is refused if that's beyond any size" {
  project = Project { ..Project.empty(), setup: Setup { leaves_notes: true, kept_note_room: 77 } }
  backup = json.encode(project)
  expect Project.from_backup(backup) == project
  expect Project.from_backup(backup.replace("77", "10000000000001")) is none
}

test "a backup in which two sticks share an id is refused" {
  var project = copied_example()
  project.setup.sticks[3].id = 0
  expect Project.from_backup(json.encode(project)) is none
}

test "a backup keeps a stick's label, and is refused if that's under the capacity" {
  var project = copied_example()
  project.setup.sticks[0].label = 16_000_000_000
  backup = json.encode(project)
  expect Project.from_backup(backup) == project
  expect Project.from_backup(backup.replace("16000000000", "15499999999")) is none
}

test "one's own listing ends the example, though it has a file like one of the example's" {
  var project = copied_example()
  project.use_listing(files("3 kB LÉEME.txt, 5 MB Manuals/Python/tutorial.pdf"), [])
  expect project.setup == Setup { sticks: example.first_visit().setup.sticks }
  expect project.record.is_empty()
}

fn changes_to_first_stick(project: Project) -> Changes {
  Changes.between(project.record.get(0) else Map(), project.listing.value)
}

test "a file is copied if it changed since the last listing, and not if it's listed as before" {
  var project = Project.empty(), before = (0, Text(""))
  project.setup.sticks = sticks([9])
  for _ in 0..4 {
    (size, date) = (each(1, 2), Text(each("", "May", "June")))
    project.use_listing(files("{size}\t{date}\ta"), [])
    is_copied = not changes_to_first_stick(project).is_empty()
    is_redated = date != before.1 and date != "" and before.1 != ""
    if size != before.0 or is_redated { expect is_copied }
    if (size, date) == before { expect not is_copied }

    // The button is disabled when there's nothing to do.
    if is_copied { mark_all(edit project) }

    before = (size, date)
  }
}

fn showing_of(project: Project) -> Showing {
  outline = Frozen.of(Outline(Frozen.of(Library(project.listing.value)), project.setup.marks))
  all = with_strangers(project.setup.sticks, project.strangers.value)
  project.showing(project.basis().plan(outline, all, project.setup))
}

fn plan_of(project: Project) -> Plan { showing_of(project).plan }

fn mark_one(edit project: Project, id: Size) { project.mark_one_as_copied(id, showing_of(project)) }

fn mark_all(edit project: Project) { project.mark_as_copied(showing_of(project)) }

fn set_away(edit project: Project, id: Size, is_away: Bool) {
  project.set_away(id, is_away, showing_of(project))
}

fn check(edit project: Project, id: Size, found: Listing) {
  project.use_check(id, found, showing_of(project))
}

fn lists_in(project: Project) -> List<List<Line>> {
  showing = showing_of(project)
  changes = changes_for(showing.plan, project.record.value)
  showing.plan.all_sticks()
    .map(at => lists.to_do(showing.plan, showing.basis.record.value, at, changes[at]))
}

// Marks the sticks at these positions in turn, with a reload after each, and expects nothing else
// to change.
fn mark_in_order(edit project: Project, order: [Size]) {
  planned = record_of(plan_of(project))
  var expected = lists_in(project)
  for number in order {
    mark_one(edit project, project.setup.sticks[number].id)
    project = Project.from_backup(json.encode(project)) else panic("a backup was refused")
    expected[number] = []
    expect lists_in(project) == expected and record_of(plan_of(project)) == planned
  }
}

test "in any order, marking the example's sticks after a repack is like marking them all" {
  set_time_limit(120s)
  var project = example.first_visit()
  mark_all(edit project)
  project.listing = Frozen.of(example.next_month())
  project.setup.priority = :fewest_cuts
  var together = copy project
  mark_all(edit together)

  var waiting: List<Size> = [0, 1, 2, 3]
  order = [each(0..4), each(0..3), each(0..2), 0].map(pick => waiting.remove(pick))
  mark_in_order(edit project, order)
  expect project == together
}

test "marking a stick changes no other's lists, in any plan and any order" (
  seed: u64,
  priority: Priority,
  leaves_notes: Bool,
) {
  set_time_limit(120s)
  var rng = random.new(seed)
  var scene = RealScene.draw(edit rng)
  record = record_of(make_plan(scene.job()))
  scene.pass_month(edit rng)
  var project = Project {
    setup: Setup { sticks: scene.sticks, marks: scene.marks, priority, leaves_notes },
    listing: Frozen.of(scene.files),
    record: Frozen.of(record),
  }

  var order = scene.job().sticks_at_hand()
  rng.shuffle(edit order)
  mark_in_order(edit project, order)
  expect order.is_empty() or project.setup.priority == :least_copying
}

// Small files fill these sticks to the last few bytes, so room often has to be made for the notes.
fn brimming(seed: u64) -> Project {
  var rng = random.new(seed)
  listed = List.filled_by(
    rng.below(40),
    _ => "{rng.below(60)} f{rng.below(4)}/g{rng.below(3)}/x{rng.below(9)}",
  )
  all = sticks(List.filled_by(1 + rng.below(4), _ => 50 + rng.below(500)))
  var project = Project { ..Project.empty(), setup: Setup { sticks: all, leaves_notes: true } }
  project.use_listing(files(listed.join(", ")), [])
  project
}

test "on full sticks, a plan with notes leaves nothing to do once it's marked" (
  seed: u64,
  is_singly: Bool,
) {
  var project = brimming(seed)
  plan = plan_of(project)
  planned = record_of(plan)
  expect project.setup.sticks.all(stick => total_size(planned[stick.id]) <= stick.capacity)
  if is_singly {
    mark_in_order(edit project, plan.all_sticks())
  } else {
    mark_all(edit project)
    expect lists_in(project).all(lines => lines.is_empty())
  }

  // Nor is there next month, if the listing is the same.
  project.use_listing(copy project.listing.value, [])
  expect lists_in(project).all(lines => lines.is_empty())

  // With the box off, no room is set aside any more.
  project.set_notes(false)
  job = Job(with_notes(plan.outline, :off), project.setup.sticks)
  expect record_of(plan_of(project)) == record_of(make_plan(job, project.record.value))
}

fn without_notes(record: Record) -> List<Listing> {
  record.values().map(held => held.filter((_, version) => version.note is none))
}

test "after a stick is marked, a new name moves nothing unless a note outgrows its stick" (
  seed: u64,
  length: u8,
) {
  var project = brimming(seed)
  mark_one(edit project, 0)
  before = record_of(plan_of(project))
  name = "n".repeat(1 + length % 40)
  project.setup.sticks[0].name = name
  after = record_of(plan_of(project))
  expect project.setup.sticks.all(stick => total_size(after[stick.id]) <= stick.capacity)

  // The first stick's name is the only capital A in a note.
  would_fit = project.setup.sticks.all(stick => {
    longer = before[stick.id].get("WHERE.txt")?.note?.replace("A", name) else ""
    total_size(without_notes(before)[stick.id]) + longer.size <= stick.capacity
  })

  if would_fit { expect without_notes(after) == without_notes(before) }
}

test "the box stays ticked when one's own listing replaces the example" {
  var project = copied_example()
  project.setup.leaves_notes = true
  project.use_listing(files("5 index.html"), [])
  expect project.setup.leaves_notes and project.record.is_empty()
}

test "a thirteenth newcomer doesn't turn up in a list until all the sticks are marked together" {
  var project = Project.empty()
  for id in 0..26 {
    project.save_stick(Stick { id, name: "{id}", capacity: 10, format: :exact })
  }

  held = List.filled_by(26, id => "3 old{id}")
  project.use_listing(files((held + List.filled_by(13, n => "9 new{n}")).join(", ")), [])
  project.record = Frozen.of(recorded(held))
  expect plan_of(project).left_out.size == 1

  showing = showing_of(project)
  for id in 0..26 { project.mark_one_as_copied(id, showing) }
  expect lists_in(project).all(lines => lines.is_empty())
  mark_all(edit project)
  expect plan_of(project).left_out.is_empty()
}

test "strangers go with a wipe, a removal or the example, and a backup can't record one" {
  var project = copied_example()
  check(edit project, 1, files("1 a, 2 theirs"))
  backup = json.encode(project)
  expect Project.from_backup(backup) == project and project.strangers.value[1] == files("2 theirs")
  expect Project.from_backup(backup.replace(`"theirs"`, `"a"`)) is none
  match each(0..3) {
    0 => project.wipe(1)
    1 => project.remove_stick(1)
    else => project.use_listing(files("2 theirs"), [])
  }

  expect project.strangers.is_empty()
}

// What's really on a stick. The colleague's files are those that weren't at the library's paths
// when they were left there.
data Real { ours: Listing = Map(), theirs: Listing = Map() }

fn Real.meddle(edit self, project: Project, scene: RealScene, edit rng: random.Rng) {
  @ours.retain((_, _) => rng.below(4) > 0)
  @theirs.retain((_, _) => rng.below(4) > 0)
  for path in @ours.keys() {
    if rng.below(6) == 0 { @ours[path].size /= 2 }
  }

  var left = scene.draw_strangers(edit rng)
  if rng.below(4) == 0 { left["WHERE.txt"] = Version { size: 1 } }
  for path, version in left {
    is_taken = (@ours.keys() + @theirs.keys()).any(
      it => "{it}/".starts_with("{path}/") or path.starts_with("{it}/")
    )
    is_known = project.listing.has(path) or project.record.any((_, files) => files.has(path))
    if not is_taken and not is_known { @theirs[path] = version }
  }
}

fn sizes_in(files: Listing) -> Listing {
  Map.of(files.keys(), path => (path, Version { size: files[path].size }))
}

test "as sticks go out and come back, no list touches a stranger or overfills a stick" (
  seed: u64,
  leaves_notes: Bool,
) {
  set_time_limit(120s)
  var rng = random.new(seed)
  var scene = RealScene.draw(edit rng)
  if scene.sticks.is_empty() { return }
  var project = Project {
    ..Project.empty(),
    setup: Setup { sticks: scene.sticks, marks: scene.marks, leaves_notes },
  }

  project.use_listing(scene.files, [])
  var reals = scene.sticks.map(_ => Real {})
  for _ in 0..8 {
    number = rng.below(reals.size)
    (stick, before) = (project.setup.sticks[number], project)
    edit real = reals[number]
    match rng.below(4) {
      0 => {
        scene.pass_month(edit rng)
        project.use_listing(scene.files, [])
        continue
      }
      1 | 2 if not stick.is_away => {
        for line in lists_in(project)[number] {
          expect not real.theirs.has(line.path)
          if line.action == :delete {
            real.ours.swap_remove(line.path)
          } else {
            real.ours[line.path] = if line.path.starts_with("WHERE") {
              Version { size: line.size }
            } else {
              scene.files[line.path]
            }
          }
        }

        strangers = Map.of([stick.id], id => (id, real.theirs))
        model = Model(RealScene { ..scene, strangers })
        copies =
          real.ours.map((path, _) => Text(path)).filter(path => not path.starts_with("WHERE"))
        notes = real.ours.filter((path, _) => path.starts_with("WHERE")).values()
        expect model.can_hold(stick, copies)
        expect notes.size == if leaves_notes and copies != [] { 1 } else { 0 }
        expect notes.all(note => model.fits_with_note(stick, copies, note.size))
        mark_one(edit project, stick.id)
      }
      _ if not stick.is_away => set_away(edit project, stick.id, true)
      else => {
        real.meddle(project, scene, edit rng)
        set_away(edit project, stick.id, false)
        var found = sizes_in(real.ours)
        for path, version in real.theirs { found[path] = version }
        check(edit project, stick.id, found)
      }
    }

    known = project.known_on(stick.id)
    expect sizes_in(known.copies) == sizes_in(real.ours)
      and known.strangers == sizes_in(real.theirs)
    others = project.setup.sticks.filter(other => other.id != stick.id)
    expect others.all(other => project.known_on(other.id) == before.known_on(other.id))
  }
}

fn changes_in(project: Project) -> List<Changes> {
  changes_for(plan_of(project), project.record.value)
}

// A project in the middle of a month, with lists to carry out. Some have real formats and marks,
// and the others have sticks so full that planning again would often move something.
fn underway(edit rng: random.Rng) -> Project {
  var scene = if rng.below(3) == 0 { RealScene.draw(edit rng) } else { RealScene.tight(edit rng) }
  var project = Project {
    ..Project.empty(),
    setup: Setup { sticks: scene.sticks, marks: scene.marks, leaves_notes: rng.below(2) == 0 },
    listing: Frozen.of(scene.files),
    strangers: Frozen.of(scene.strangers),
  }

  if rng.below(4) > 0 {
    mark_all(edit project)
    scene.grow(edit rng)
    project.use_listing(scene.files, [])
  }

  for edit stick in project.setup.sticks { stick.is_away = rng.below(4) == 0 }
  if rng.below(3) == 0 { project.setup.priority = :fewest_cuts }
  project
}

// What she does as the month's copying goes on. None of it is news about the library or a stick.
type Errand = mark | clean_check | lend | take_back | same_listing

test "in any order, errands that bring no news leave every stick's plan" (seed: u64) {
  set_time_limit(120s)
  var rng = random.new(seed)
  var project = underway(edit rng)
  if project.setup.sticks.is_empty() { return }
  planned = record_of(plan_of(project))
  var is_marked = false
  for _ in 0..10 {
    number = rng.below(project.setup.sticks.size)
    (id, before) = (project.setup.sticks[number].id, changes_in(project))
    match Errand.all[rng.below(Errand.all.size)] {
      :mark => if project.setup.is_at_hand(id) and not before[number].is_empty() {
        mark_one(edit project, id)
        is_marked = true
      }
      :clean_check => {
        var found = sizes_in(planned[id])
        for path, version in project.known_on(id).strangers { found[path] = version }
        check(edit project, id, found)
      }
      :lend => if before[number].is_empty() { set_away(edit project, id, true) }
      :take_back => set_away(edit project, id, false)
      :same_listing => if is_marked and project.setup.priority == :least_copying {
        project.use_listing(copy project.listing.value, [])
      }
    }

    project = Project.from_backup(json.encode(project)) else panic("a backup was refused")
    expect record_of(plan_of(project)) == planned
    for other, changes in changes_in(project) { expect other == number or changes == before[other] }
  }
}

fn loads_in(project: Project) -> List<Text> { plan_of(project).loads.map(files_on) }

fn listed_on(capacities: [Int], listing: Str) -> Project {
  var project = Project { ..Project.empty(), setup: Setup { sticks: sticks(capacities) } }
  project.use_listing(files(listing), [])
  project
}

test "until a stick is marked, the same listing plans again for a stick that has come back" {
  var project = listed_on([100, 30, 30], "30 a, 20 b")
  set_away(edit project, 0, true)
  set_away(edit project, 0, false)
  expect loads_in(project) == ["", "a", "b"]

  is_marked = each(false, true)
  if is_marked { check(edit project, 1, files("30 a")) }
  project.use_listing(files("20 b, 30 a"), [])
  expect loads_in(project) == if is_marked { ["", "a", "b"] } else { ["a b", "", ""] }
}

test "a check that finds anything else plans again" {
  var project = listed_on([150, 120], "30 Go/a, 70 Go/b, 70 Go/c")
  check(edit project, 0, files("1 theirs"))
  mark_one(edit project, 0)
  expect loads_in(project) == ["Go/b Go/c", "Go/a"] and project.round is not none
  found = each(
    "70 Go/b, 70 Go/c",
    "70 Go/b, 70 Go/c, 2 theirs",
    "70 Go/b, 70 Go/c, 1 theirs, 0 more",
    "70 Go/b, 70 Go/c, 1 theirs, 30 Go/a",
    "70 Go/b, 69 Go/c, 1 theirs",
    "70 Go/b, 1 theirs",
  )
  check(edit project, 0, files(found))
  expect project.basis().record == project.record
}

test "a loan keeps the room that was made for notes, and unticking the box gives it back" {
  var project = listed_on([1122, 1000, 0], "600 a/x, 500 b/x")
  project.set_notes(true)
  set_away(edit project, 2, true)
  expect loads_in(project) == ["a/x", "b/x", ""] and project.setup.kept_note_room == 0
  project.set_notes(false)
  expect loads_in(project) == ["a/x b/x", "", ""]
}

test "a round from before loans were kept opens with its plan, and keeps it through a return" {
  var project = listed_on([100, 30, 30], "30 a, 20 b")
  set_away(edit project, 0, true)
  mark_one(edit project, 1)
  backup = json.encode(project)
  older = backup.replace(`,"away":[0],"note_room":0`, "").replace(`,"is_marked":true`, "")
  project = Project.from_backup(older) else panic("a backup was refused")
  expect project.basis().were_away is none and loads_in(project) == ["", "a", "b"]
  set_away(edit project, 0, false)
  project.use_listing(copy project.listing.value, [])
  expect loads_in(project) == ["", "a", "b"]
}

data Figures { carried: Int, cuts: Int, copying: Int, copying_at_hand: Int }

// This goes by paths alone.
fn figures(project: Project) -> Figures {
  (listed, marks) = (project.listing.value, project.setup.marks)
  model = Model(RealScene { has_videos: false, files: listed, marks })
  given = without_notes(record_of(plan_of(project)))
  cuts = model.paths.count(path => {
    holders = given.count(files => files.any((file, _) => file.starts_with("{path}/")))
    holders > 1 and not model.is_in_index(path)
  })

  carried = listed.filter((path, _) => given.any(files => files.has(path)))
  var found = Figures { carried: total_size(carried), cuts, copying: 0, copying_at_hand: 0 }
  for number, changes in changes_in(project) {
    found.copying += total_size(changes.to_copy)
    if not project.setup.sticks[number].is_away {
      found.copying_at_hand += total_size(changes.to_copy)
    }
  }

  found
}

fn choose(edit project: Project, priority: Priority) {
  project.set_priority(priority, showing_of(project))
}

test "unless it carries more, a repack cuts fewer folders, or as many for no more copying" (
  seed: u64,
) {
  set_time_limit(120s)
  var rng = random.new(seed)
  var project = underway(edit rng)
  if project.setup.sticks.is_empty() { return }
  for _ in 0..4 {
    choose(edit project, :least_copying)
    usual = figures(project)
    choose(edit project, :fewest_cuts)
    repacked = figures(project)
    if repacked.carried <= usual.carried {
      expect (repacked.cuts, repacked.copying) <= (usual.cuts, usual.copying)
      expect (repacked.cuts, repacked.copying_at_hand) <= (usual.cuts, usual.copying_at_hand)
    }

    // Either plan may be half carried out when she looks at the other.
    choose(edit project, Priority.all[rng.below(2)])
    stick = project.setup.sticks[rng.below(project.setup.sticks.size)]
    if stick.is_away {
      set_away(edit project, stick.id, false)
    } else {
      mark_one(edit project, stick.id)
    }
  }
}

test "a repack doesn't copy just to put the library on one stick" {
  var project = listed_on([100, 100], "30 a/x, 20 b/x")
  project.record = Frozen.of(recorded(["30 a/x", "20 b/x"]))
  choose(edit project, :fewest_cuts)
  expect loads_in(project) == ["a/x", "b/x"]
}

test "a look at the other choice doesn't lose a plan that's half done" {
  var project = listed_on([100, 60], "30 go/a, 20 go/b")
  project.record = Frozen.of(recorded(["30 go/a", "20 go/b"]))
  choose(edit project, :fewest_cuts)
  mark_one(edit project, 1)
  before = lists_in(project)
  choose(edit project, :least_copying)
  choose(edit project, :fewest_cuts)
  expect lists_in(project) == before and before[0].map(line => line.why) == ["Was on B"]
}
