import random
import ../rules/fixtures { files }
import ./steps {
  changes_in, check, listed_on, loads_in, mark_one, plan_of, set_away, sizes_in, underway,
}

// What she does as the month's copying goes on. None of it is news about the library or a stick.
type Errand = mark | clean_check | lend | take_back | same_listing

test "in any order, errands that bring no news leave every stick's plan" (seed: u64) {
  set_time_limit(120s)
  var rng = random.new(seed)
  var project = underway(edit rng)
  if project.setup.sticks.is_empty() { return }
  planned = record_of(plan_of(project))
  var is_marked = false
  for _ in 0..10 {
    number = rng.below(project.setup.sticks.size)
    (id, before) = (project.setup.sticks[number].id, changes_in(project))
    match Errand.all[rng.below(Errand.all.size)] {
      :mark => if project.setup.is_at_hand(id) and not before[number].is_empty() {
        mark_one(edit project, id)
        is_marked = true
      }
      :clean_check => {
        var found = sizes_in(planned[id])
        for path, version in project.known_on(id).strangers { found[path] = version }
        check(edit project, id, found)
      }
      :lend => if before[number].is_empty() { set_away(edit project, id, true) }
      :take_back => set_away(edit project, id, false)
      :same_listing => if is_marked and project.setup.priority == :least_copying {
        project.use_listing(copy project.listing.value, [])
      }
    }

    project = Project.from_backup(json.encode(project)) else panic("a backup was refused")
    expect record_of(plan_of(project)) == planned
    for other, changes in changes_in(project) { expect other == number or changes == before[other] }
  }
}

test "until a stick is marked, the same listing plans again for a stick that has come back" {
  var project = listed_on([100, 30, 30], "30 a, 20 b")
  set_away(edit project, 0, true)
  set_away(edit project, 0, false)
  expect loads_in(project) == ["", "a", "b"]

  is_marked = each(false, true)
  if is_marked { check(edit project, 1, files("30 a")) }
  project.use_listing(files("20 b, 30 a"), [])
  expect loads_in(project) == if is_marked { ["", "a", "b"] } else { ["a b", "", ""] }
}

test "a check that finds anything else plans again" {
  var project = listed_on([150, 120], "30 Go/a, 70 Go/b, 70 Go/c")
  check(edit project, 0, files("1 theirs"))
  mark_one(edit project, 0)
  expect loads_in(project) == ["Go/b Go/c", "Go/a"] and project.round is not none
  found = each(
    "70 Go/b, 70 Go/c",
    "70 Go/b, 70 Go/c, 2 theirs",
    "70 Go/b, 70 Go/c, 1 theirs, 0 more",
    "70 Go/b, 70 Go/c, 1 theirs, 30 Go/a",
    "70 Go/b, 69 Go/c, 1 theirs",
    "70 Go/b, 1 theirs",
  )
  check(edit project, 0, files(found))
  expect project.basis().record == project.record
}

test "a round from before loans were kept opens with its plan, and keeps it through a return" {
  var project = listed_on([100, 30, 30], "30 a, 20 b")
  set_away(edit project, 0, true)
  mark_one(edit project, 1)
  backup = json.encode(project)
  older = backup.replace(`,"away":[0],"note_room":0`, "").replace(`,"is_marked":true`, "")
  project = Project.from_backup(older) else panic("a backup was refused")
  expect project.basis().were_away is none and loads_in(project) == ["", "a", "b"]
  set_away(edit project, 0, false)
  project.use_listing(copy project.listing.value, [])
  expect loads_in(project) == ["", "a", "b"]
}
