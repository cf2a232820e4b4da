// Looks for a perfect plan, which cuts only the folders that are too large for every stick. Pouring
// never takes a choice back, so it can miss one when the fit is tight.
import ../rules/job { Job }
import ../rules/library { root }
import ./draft { Draft }

// This is bin packing, so the search has to give up at some point.
const max_pieces = 200
const max_tries = 50_000

type Piece {
  // The bundles in the piece, and the folders above it.
  contents: List<Size>,
  above: List<Size>,
  // The room that the contents need on each stick.
  costs: List<Int>,
}

type Search {
  // The sticks that may be used.
  sticks: List<Size>,
  rooms: List<Int>,
  // The folders that each stick has already made room for.
  folders: List<Set<Size>>,
  // The stick for each piece that's been placed so far.
  choices: List<Size> = [],
  tries: Int = 0,
}

pub fn perfect_draft(job: Job, units: [Size], sticks: [Size]) -> Draft? {
  pieces = try largest_pieces(job, Set.of(units), sticks)
  var draft = Draft(job)
  var search = Search { sticks, rooms: draft.rooms, folders: job.sticks.map(_ => Set<Size>()) }
  if not search.place(job, pieces) { return none }
  for index, piece in pieces {
    for at in piece.contents { draft.put(job, search.choices[index], at) }
  }

  draft
}

// Finds the highest branches that each fit some empty stick, largest first.
fn largest_pieces(job: Job, units: Set<Size>, sticks: [Size]) -> List<Piece>? {
  library = job.outline.library
  is_used = library.totals(at => if units.has(at) { 1 } else { 0 }).map(count => count > 0)
  costs = job.all_sticks()
    .map(number => library.totals(at => if is_used[at] { job.cost(number, at) } else { 0 }))
  empty = Draft(job)

  var pieces = List<Piece>(), branches: List<Size> = if is_used[root] { [root] } else { [] }
  while branches.pop() is some(at) {
    fits = sticks.any(
      number => costs[number][at] + empty.cost_above(job, number, at) <= empty.rooms[number]
    )
    if not fits {
      branches.extend(library.children[at].filter(child => is_used[child]))
      continue
    }

    if pieces.size == max_pieces { return none }
    pieces.push(Piece {
      contents: library.branch(at, inside => is_used[inside]),
      above: library.folders_above(at),
      costs: costs.map(on_stick => on_stick[at]),
    })
  }

  pieces.sorted_by(piece => (-(piece.costs.min() else 0), piece.contents[0]))
}

fn Search.place(edit self, job: Job, pieces: [Piece]) -> Bool {
  piece = pieces.first() else return true
  for number in @sticks.sorted_by(number => -@rooms[number]) {
    @tries += 1
    if @tries > max_tries { return false }
    new_folders = piece.above.filter(folder => not @folders[number].has(folder))
    cost = piece.costs[number] + new_folders.sum(folder => job.cost(number, folder))
    if cost > @rooms[number] { continue }

    @rooms[number] -= cost
    @folders[number].extend(new_folders)
    @choices.push(number)
    if @place(job, pieces[1..]) { return true }

    @rooms[number] += cost
    for folder in new_folders { @folders[number].swap_remove(folder) }
    _ = @choices.pop()
  }

  false
}
