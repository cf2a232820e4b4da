// Plans for sticks in real formats are checked against the model.
import random
import ../lists
import ../rules/load { Load }
import ../rules/plan { Plan }
import ../sizes
import ../wording
import ./model { Model }
import ./planner { make_plan }
import ./real_scenes { RealScene }

fn planned(seed: u64) -> (Model, Plan) {
  var rng = random.new(seed)
  scene = RealScene.draw(edit rng)
  (Model(scene), make_plan(scene.job()))
}

fn paths_on(load: Load) -> List<Text> {
  load.held.keys().map(at => load.outline.library.entries[at].path)
}

test "each stick can hold its load, which has all that goes with its files" (seed: u64) {
  (model, plan) = planned(seed)
  for load in plan.loads {
    paths = paths_on(load)
    expect model.can_hold(load.stick, paths)
    expect load.used == model.space(load.stick, paths)
    needed = paths.filter(path => model.is_file(path)).flat_map(file => model.company(file))
    expect Set.of(paths) == Set.of(needed)
  }
}

test "each chosen file is left out or on one stick, or on several if it's an index" (seed: u64) {
  (model, plan) = planned(seed)
  carried = plan.loads.flat_map(paths_on).filter(path => model.is_file(path))
  left_out = lists.left_out(plan).map(line => line.path)
  expect (Set.of(carried).keys() + left_out).sorted() == model.chosen_files().sorted()
  expect carried.all(path => carried.count(it => it == path) == 1 or model.is_in_index(path))
}

test "no stick could take a file that's left out, and the reason is true" (seed: u64) {
  (model, plan) = planned(seed)
  (sticks, entries) = (model.scene.sticks, plan.outline.library.entries)
  for at, reason in plan.left_out {
    company = model.company(entries[at].path)
    expect not plan.loads.any(load => model.can_hold(load.stick, paths_on(load) + company))

    large_enough = sticks.filter(stick => model.space(stick, company) <= stick.capacity)
    able = sticks.filter(stick => model.can_hold(stick, company))
    match reason {
      :no_sticks => expect sticks == []
      :too_large(space) => {
        expect large_enough == [] and sticks.all(stick => space > stick.capacity)
        expect sticks.any(stick => space == model.space(stick, company))
      }
      :no_room(space) => expect able.map(stick => model.space(stick, company)).min() == space
      :refused(obstacle) => {
        blamed = entries[obstacle.entry].path
        expect able == [] and company.has(blamed)
        if obstacle.objection == :awkward_name {
          expect large_enough.any(stick => model.refuses_name(stick, blamed))
        } else {
          // The page advises another format, so that has to be all that's in the way.
          expect large_enough != [] and large_enough.all(stick => model.refuses_size(stick, blamed))
          expect not company.any(path => model.refuses_name(large_enough[0], path))
        }
      }
    }
  }
}

test "a lack of room is never explained by a free space that would be enough" (seed: u64) {
  (model, plan) = planned(seed)
  rooms = plan.loads.map(load => load.stick.capacity - model.space(load.stick, paths_on(load)))
  most_room = rooms.max() else return
  for at, reason in plan.left_out {
    :no_room(space) = reason else continue
    why = wording.why_left_out(plan, at, reason)
    expect why.contains("needs {sizes.show(space)}")
    expect why.contains("no stick has more than {sizes.show(most_room)} free")
      == (most_room < space)
  }
}
