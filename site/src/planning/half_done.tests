// Plans that start from work that's half done, in which a file may be recorded on two sticks.
import random
import ../rules/changes { Record, record_of }
import ../rules/fixtures { paths_on }
import ../rules/stick { Stick }
import ./model { Model }
import ./planner { Priority, make_plan }
import ./real_scenes { RealScene }

// Each month's lists are carried out for only some of the sticks.
pub fn half_done(seed: u64) -> (RealScene, Record) {
  var rng = random.new(seed), record: Record = Map()
  var scene = if rng.below(4) == 0 { RealScene.draw(edit rng) } else { RealScene.tight(edit rng) }
  for _ in 0..4 {
    from: Record = if rng.below(2) == 0 { Map() } else { copy record }
    for id, files in record_of(make_plan(scene.job(), from)) {
      if rng.below(2) == 0 { record[id] = files }
    }

    if rng.below(2) == 0 { scene.grow(edit rng) }
  }

  if rng.below(2) == 0 { scene.lend(edit rng) }
  (scene, record)
}

// Keeping this file on an away stick would leave something from a stick at hand waiting.
fn would_wait(model: Model, record: Record, stick: Stick, file: Str) -> Bool {
  stick.is_away and model.company(file).filter(path => model.is_file(path)).any(path => {
    is_at_hand = model.scene.sticks.any(it => not it.is_away and paths_on(record, it).has(path))
    is_at_hand and record.get(stick.id)?.get(path) != model.scene.files[path]
  })
}

test "a file that two sticks are recorded with moves only if neither can keep it" (
  seed: u64,
  has_spare: Bool,
) {
  var (scene, record) = half_done(seed)

  // With a spare stick no room has to be made, so a newcomer can't excuse a move.
  if has_spare {
    scene.sticks.push(Stick { id: 99, name: "Spare", capacity: 1 << 40, format: :exact })
  }

  (model, planned) = (Model(scene), record_of(make_plan(scene.job(), record)))
  for file in model.chosen_files().filter(file => not model.is_in_index(file)) {
    holders = scene.sticks.filter(stick => paths_on(record, stick).has(file))

    // A whole folder may gather on any stick that has some of it.
    unit = model.company(file).filter(path => not model.is_in_index(path))
    is_kept = scene.sticks.any(stick => {
      paths_on(planned, stick).has(file) and paths_on(record, stick).any(path => unit.has(path))
    })

    if holders.size < 2 { continue }
    able = holders.filter(stick => {
      staying = paths_on(planned, stick).filter(path => {
        not has_spare or (paths_on(record, stick).has(path) and not model.is_in_index(path))
      })

      not would_wait(model, record, stick, file)
        and model.can_hold(stick, (staying + [file]).flat_map(path => model.company(path)))
    })

    expect is_kept or able == []
  }
}

test "a file from a stick at hand still waits only if none of those has a place for it" (
  seed: u64,
  priority: Priority,
) {
  (scene, record) = half_done(seed)
  (model, planned) = (Model(scene), record_of(make_plan(scene.job(), record, priority)))
  at_hand = scene.sticks.filter(stick => not stick.is_away)
  for file in at_hand.flat_map(stick => paths_on(record, stick)) {
    if model.is_in_index(file) or not model.is_chosen(file) { continue }
    is_ready = scene.sticks.any(stick => {
      paths_on(planned, stick).has(file) and not would_wait(model, record, stick, file)
    })

    expect is_ready
      or not at_hand.any(
        stick => model.can_hold(stick, paths_on(planned, stick) + model.company(file))
      )
  }
}
