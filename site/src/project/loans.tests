// Sticks that are lent, meddled with and checked, over several months.
import random
import ../listing/listing { Listing, Version }
import ../planning/model { Model }
import ../planning/real_scenes { RealScene }
import ../project { Project, Setup }
import ./steps { check, lists_in, mark_one, set_away, sizes_in }

// What's really on a stick. The colleague's files are those that weren't at the library's paths
// when they were left there.
data Real { ours: Listing = Map(), theirs: Listing = Map() }

fn Real.meddle(edit self, project: Project, scene: RealScene, edit rng: random.Rng) {
  @ours.retain((_, _) => rng.below(4) > 0)
  @theirs.retain((_, _) => rng.below(4) > 0)
  for path in @ours.keys() {
    if rng.below(6) == 0 { @ours[path].size /= 2 }
  }

  var left = scene.draw_strangers(edit rng)
  if rng.below(4) == 0 { left["WHERE.txt"] = Version { size: 1 } }
  for path, version in left {
    is_taken = (@ours.keys() + @theirs.keys()).any(
      it => "{it}/".starts_with("{path}/") or path.starts_with("{it}/")
    )
    is_known = project.listing.has(path) or project.record.any((_, files) => files.has(path))
    if not is_taken and not is_known { @theirs[path] = version }
  }
}

test "as sticks go out and come back, no list touches a stranger or overfills a stick" (
  seed: u64,
  leaves_notes: Bool,
) {
  set_time_limit(120s)
  var rng = random.new(seed)
  var scene = RealScene.draw(edit rng)
  if scene.sticks.is_empty() { return }
  var project = Project {
    ..Project.empty(),
    setup: Setup { sticks: scene.sticks, marks: scene.marks, leaves_notes },
  }

  project.use_listing(scene.files, [])
  var reals = scene.sticks.map(_ => Real {})
  for _ in 0..8 {
    number = rng.below(reals.size)
    (stick, before) = (project.setup.sticks[number], project)
    edit real = reals[number]
    match rng.below(4) {
      0 => {
        scene.pass_month(edit rng)
        project.use_listing(scene.files, [])
        continue
      }
      1 | 2 if not stick.is_away => {
        for line in lists_in(project)[number] {
          expect not real.theirs.has(line.path)
          if line.action == :delete {
            real.ours.swap_remove(line.path)
          } else {
            real.ours[line.path] = if line.path.starts_with("WHERE") {
              Version { size: line.size }
            } else {
              scene.files[line.path]
            }
          }
        }

        strangers = Map.of([stick.id], id => (id, real.theirs))
        model = Model(RealScene { ..scene, strangers })
        copies =
          real.ours.map((path, _) => Text(path)).filter(path => not path.starts_with("WHERE"))
        notes = real.ours.filter((path, _) => path.starts_with("WHERE")).values()
        expect model.can_hold(stick, copies)
        expect notes.size == if leaves_notes and copies != [] { 1 } else { 0 }
        expect notes.all(note => model.fits_with_note(stick, copies, note.size))
        mark_one(edit project, stick.id)
      }
      _ if not stick.is_away => set_away(edit project, stick.id, true)
      else => {
        real.meddle(project, scene, edit rng)
        set_away(edit project, stick.id, false)
        var found = sizes_in(real.ours)
        for path, version in real.theirs { found[path] = version }
        check(edit project, stick.id, found)
      }
    }

    known = project.known_on(stick.id)
    expect sizes_in(known.copies) == sizes_in(real.ours)
      and known.strangers == sizes_in(real.theirs)
    others = project.setup.sticks.filter(other => other.id != stick.id)
    expect others.all(other => project.known_on(other.id) == before.known_on(other.id))
  }
}
