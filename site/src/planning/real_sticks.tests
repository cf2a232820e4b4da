// Plans for sticks in real formats are checked against the model.
import random
import ../listing/listing { Listing }
import ../lists { Line }
import ../rules/bundle { Obstacle }
import ../rules/changes { Record, changes_for, record_of }
import ../rules/fixtures { entries_on, marked }
import ../rules/job { Job }
import ../rules/plan { Plan, Reason }
import ../rules/stick { Format, Stick }
import ../rules/tally { Tally }
import ../sizes { ByteCount }
import ../wording
import ./model { Model, is_forbidden }
import ./planner { Priority, make_plan }
import ./real_scenes { RealScene }

// This is a first plan, or one that starts from what earlier months left on the sticks.
fn planned(seed: u64) -> (Model, Plan) {
  var rng = random.new(seed)
  var scene = RealScene.draw(edit rng)
  var plan = make_plan(scene.job())
  for _ in 0..rng.below(3) {
    scene.pass_month(edit rng)
    plan = make_plan(scene.job(), record_of(plan), Priority.all[rng.below(2)])
  }

  (Model(scene), plan)
}

test "each stick can hold its load, which has all that goes with its files" (seed: u64) {
  (model, plan) = planned(seed)
  for load in plan.loads {
    paths = entries_on(load)
    expect model.can_hold(load.stick, paths)
    expect load.used == model.space(load.stick, paths)
    needed = paths.filter(path => model.is_file(path)).flat_map(file => model.company(file))
    expect Set.of(paths) == Set.of(needed)
  }
}

test "each chosen file is left out or on one stick, or on several if it's an index" (seed: u64) {
  (model, plan) = planned(seed)
  carried = plan.loads.flat_map(entries_on).filter(path => model.is_file(path))
  left_out = lists.left_out(plan).map(line => line.path)
  expect (Set.of(carried).keys() + left_out).sorted() == model.chosen_files().sorted()
  expect carried.all(path => carried.count(it => it == path) == 1 or model.is_in_index(path))
}

test "no stick could take a file that's left out, and the reason is true" (seed: u64) {
  (model, plan) = planned(seed)
  (sticks, entries) = (model.scene.sticks, plan.outline.library.entries)
  for at, reason in plan.left_out {
    company = model.company(entries[at].path)
    expect not plan.loads.any(load => model.can_hold(load.stick, entries_on(load) + company))

    large_enough = sticks.filter(stick => model.space(stick, company) <= stick.capacity)
    able = sticks.filter(stick => model.could_hold_if_wiped(stick, company))
    clashing = able.filter(stick => company.any(path => model.clashes(stick, path) != []))
    expect (reason is :refused(Obstacle { objection: :clash(_, _), .. })) == (clashing != [])
    match reason {
      :no_sticks => expect sticks == []
      :too_large(space) => {
        expect large_enough == [] and sticks.all(stick => space > stick.capacity)
        expect sticks.any(stick => space == model.space(stick, company))
      }
      :no_room(space) => {
        usable = able.filter(stick => not model.is_filled(stick))
        expect usable.map(stick => model.space(stick, company)).min() == space
      }
      :refused(Obstacle { entry, objection: :clash(id, stranger) }) => {
        blamed = entries[entry].path
        expect company.has(blamed)
        expect clashing.any(stick => stick.id == id and model.clashes(stick, blamed).has(stranger))
      }
      :refused(Obstacle { objection: :filled_by_strangers(id), .. }) => {
        expect able.any(stick => stick.id == id) and able.all(stick => model.is_filled(stick))
      }
      :refused(obstacle) => {
        blamed = entries[obstacle.entry].path
        expect able == [] and company.has(blamed)
        if obstacle.objection == :awkward_name {
          expect large_enough.any(stick => model.refuses_name(stick, blamed))
        } else {
          // The page advises another format, so that has to be all that's in the way.
          expect large_enough != [] and large_enough.all(stick => model.refuses_size(stick, blamed))
          expect (obstacle.objection == :over_fat32_limit) == model.is_file(blamed)
          expect not company.any(path => model.refuses_name(large_enough[0], path))
        }
      }
    }
  }
}

test "a lack of room is never explained by a free space that would be enough" (seed: u64) {
  (model, plan) = planned(seed)
  rooms = plan.loads.map(load => model.room(load.stick) - model.space(load.stick, entries_on(load)))
  most_room = rooms.max() else return
  for at, reason in plan.left_out {
    :no_room(space) = reason else continue
    why = wording.why_left_out(plan, at, reason)
    expect why.contains("needs {sizes.show(space)}")
    expect why.contains("no stick has more than {sizes.show(most_room)} free")
      == (most_room < space)
  }
}

test "the figures for each branch are the sums of its files" (seed: u64) {
  (model, plan) = planned(seed)
  tally = Tally(plan)
  chosen = model.chosen_files()
  carried = plan.loads.map(load => entries_on(load).filter(path => model.is_file(path)))
  left_out = chosen.filter(path => not carried.any(paths => paths.has(path)))
  copies = carried.flat_map(paths => paths)
  expect tally.carried_bytes() == model.totals(Set.of(copies).keys(), "").1
  expect tally.carried_bytes() + tally.repeated_bytes() == model.totals(copies, "").1
  for at, entry in plan.outline.library.entries {
    expect (tally.chosen_files[at], tally.chosen_bytes[at]) == model.totals(chosen, entry.path)
    expect (tally.left_out_files[at], tally.left_out_bytes[at])
      == model.totals(left_out, entry.path)
    for stick, paths in carried {
      expect tally.bytes_by_stick[stick][at] == model.totals(paths, entry.path).1
    }
  }
}

// Does what the lines say, in their order, and expects each of them to be needed.
fn follow(lines: [Line], library: Listing, edit stick: Listing) {
  expect lines.map(line => line.action == :copy_over).is_sorted()
  for line in lines {
    if line.action == :delete {
      expect stick.swap_remove(line.path)?.size == line.size
      expect lines.count(other => other.path == line.path) == 1
      continue
    }

    fresh = library[line.path]
    expect line.action == :copy_over and line.size == fresh.size
    expect not (stick.get(line.path) is some(held) and is_current(held, fresh))
    stick[line.path] = fresh
  }
}

fn is_current(held: listing.Version, listed: listing.Version) -> Bool {
  dates = Set.of([held.modified, listed.modified].filter(date => date != ""))
  held.size == listed.size and dates.size <= 1
}

test "month after month, the lists leave on each stick just what's planned and recorded" (
  seed: u64,
) {
  var rng = random.new(seed)
  var scene = RealScene.draw(edit rng), record: Record = Map()
  for _ in 0..4 {
    plan = make_plan(scene.job(), record, Priority.all[rng.below(2)])
    done = record_of(plan)
    for number, changes in changes_for(plan, record) {
      id = scene.sticks[number].id
      var stick: Listing = copy (record.get(id) else Map())
      follow(lists.to_do(plan, record, number, changes), scene.files, edit stick)

      loaded = entries_on(plan.loads[number])
      wanted = scene.files.filter((path, _) => loaded.has(path))
      expect Set.of(stick.keys()) == Set.of(wanted.keys()) and done[id] == wanted
      expect stick.all((path, held) => is_current(held, wanted[path]))
    }

    record = done
    expect changes_for(make_plan(scene.job(), record), record).all(changes => changes.is_empty())
    scene.pass_month(edit rng)

    // Lists can only be followed for a stick that's at hand.
    for edit stick in scene.sticks { stick.is_away = false }
  }
}

fn on_ten_megabytes(format: Format, label: ByteCount?) -> (Int, List<Reason>) {
  pages = marked(List.filled_by(1000, n => "2000 p{n}.html").join(", "))
  plan = make_plan(Job(pages, [Stick { id: 0, name: "A", capacity: 10_000_000, format, label }]))
  (plan.loads[0].used, plan.left_out.values())
}

test "a thousand small pages take the blocks of the label, and NTFS's records" {
  expect on_ten_megabytes(:fat32, none) == (4_194_304, [])
  expect on_ten_megabytes(:fat32, 32_000_000_000)
    == (9_994_240, List.filled(396, Reason.no_room(114_688)))
  expect on_ten_megabytes(:ntfs, none) == (5_219_328, [])
  expect on_ten_megabytes(:ntfs, 32_000_000_000) == (5_219_328, [])
}

test "a name is refused just if the model forbids it, as a file's or as a folder's" {
  var names = List<Text>()
  for stem in ["con", "PRN", "Aux", "nUl", "com", "LPT", "co", "aux ", " aux", "x.aux", ""] {
    for number in ["", "0", "1", "5", "9", "10", "x"] {
      for ending in ["", ".c", ".tar.gz", "..c", ".c.", ".c ", " .c", "...", " "] {
        names.push("{stem}{number}{ending}")
      }
    }
  }

  stick = Stick { id: 0, name: "A", capacity: 1_000_000, format: each(:fat32, :exfat, :ntfs) }
  for name in names.filter(name => name != "") {
    for path in [name, "{name}/x"] {
      plan = make_plan(Job(marked("1\t1767225600.5000000000\t{path}"), [stick]))
      expect (path, plan.left_out.size) == (path, if is_forbidden(name) { 1 } else { 0 })
    }
  }
}
