// When a repack is shown, and when it's taken up again.
import random
import ../listing/listing { total_size }
import ../planning/model { Model }
import ../planning/planner { Priority }
import ../planning/real_scenes { RealScene }
import ../project { Project }
import ../rules/changes { record_of }
import ../rules/fixtures { recorded }
import ./steps {
  changes_in, choose, listed_on, lists_in, loads_in, mark_one, plan_of, set_away, underway,
  without_notes,
}

data Figures { carried: Int, cuts: Int, copying: Int, copying_at_hand: Int }

// This goes by paths alone.
fn figures(project: Project) -> Figures {
  (listed, marks) = (project.listing.value, project.setup.marks)
  model = Model(RealScene { has_videos: false, files: listed, marks })
  given = without_notes(record_of(plan_of(project)))
  cuts = model.paths.count(path => {
    holders = given.count(files => files.any((file, _) => file.starts_with("{path}/")))
    holders > 1 and not model.is_in_index(path)
  })

  carried = listed.filter((path, _) => given.any(files => files.has(path)))
  var found = Figures { carried: total_size(carried), cuts, copying: 0, copying_at_hand: 0 }
  for number, changes in changes_in(project) {
    found.copying += total_size(changes.to_copy)
    if not project.setup.sticks[number].is_away {
      found.copying_at_hand += total_size(changes.to_copy)
    }
  }

  found
}

test "unless it carries more, a repack cuts fewer folders, or as many for no more copying" (
  seed: u64,
) {
  set_time_limit(120s)
  var rng = random.new(seed)
  var project = underway(edit rng)
  if project.setup.sticks.is_empty() { return }
  for _ in 0..4 {
    choose(edit project, :least_copying)
    usual = figures(project)
    choose(edit project, :fewest_cuts)
    repacked = figures(project)
    if repacked.carried <= usual.carried {
      expect (repacked.cuts, repacked.copying) <= (usual.cuts, usual.copying)
      expect (repacked.cuts, repacked.copying_at_hand) <= (usual.cuts, usual.copying_at_hand)
    }

    // Either plan may be half carried out when she looks at the other.
    choose(edit project, Priority.all[rng.below(2)])
    stick = project.setup.sticks[rng.below(project.setup.sticks.size)]
    if stick.is_away {
      set_away(edit project, stick.id, false)
    } else {
      mark_one(edit project, stick.id)
    }
  }
}

test "a repack doesn't copy just to put the library on one stick" {
  var project = listed_on([100, 100], "30 a/x, 20 b/x")
  project.record = Frozen.of(recorded(["30 a/x", "20 b/x"]))
  choose(edit project, :fewest_cuts)
  expect loads_in(project) == ["a/x", "b/x"]
}

test "a look at the other choice doesn't lose a plan that's half done" {
  var project = listed_on([100, 60], "30 go/a, 20 go/b")
  project.record = Frozen.of(recorded(["30 go/a", "20 go/b"]))
  choose(edit project, :fewest_cuts)
  mark_one(edit project, 1)
  before = lists_in(project)
  choose(edit project, :least_copying)
  choose(edit project, :fewest_cuts)
  expect lists_in(project) == before and before[0].map(line => line.why) == ["Was on B"]
}
