// Pours part of the library onto sticks from the top down. A folder is opened up only when no stick
// has room for all of it.
import ../rules/job { Job }
import ../rules/library { root }
import ./draft { Draft }

// Which branch is placed next. A lumpy one has a large unit in it, so it would be hard to fit
// later.
pub type Order = highest | largest | lumpiest

// Which stick gets a branch, among those that are equally close to it.
pub type Fit = roomiest | tightest

pub data Strategy { order: Order, fit: Fit }

pub const strategies: List<Strategy> =
  Order.all.flat_map(order => Fit.all.map(fit => Strategy { order, fit }))

// What's still to be placed at or under each entry.
type Waiting {
  has_any: List<Bool>,
  bytes: List<Int>,
  largest_unit: List<Int>,
  // Each stick that may be used, with the room that each branch needs on it.
  costs: List<(Size, List<Int>)>,
}

// Each of these sticks keeps all that it can of the units whose home it is.
pub fn keep(edit draft: Draft, job: Job, homes: [Size?], sticks: [Size], strategy: Strategy) {
  for number in sticks {
    residents = job.units.filter(unit => homes[unit] == number and not draft.is_placed(unit))
    pour(edit draft, job, residents, [number], strategy)
  }
}

pub fn pour(edit draft: Draft, job: Job, units: [Size], sticks: [Size], strategy: Strategy) {
  if units.is_empty() { return }
  waiting = Waiting(job, draft, units, sticks)
  var queue = Heap.of([Turn { rank: 0, weight: 0, branch: root }], comes_first)
  while queue.pop(comes_first) is some(Turn { branch, .. }) {
    if waiting.best_stick(job, draft, branch, strategy.fit) is some(number) {
      for at in job.outline.library.branch(branch, at => waiting.has_any[at]) {
        draft.put(job, number, at)
      }

      continue
    }

    for child in waiting.children(job, branch) {
      queue.push(waiting.turn(job, draft, child, strategy.order), comes_first)
    }
  }
}

fn Waiting.new(job: Job, draft: Draft, units: [Size], sticks: [Size]) -> Waiting {
  library = job.outline.library
  var has_any = List.filled(job.outline.size(), false)
  var largest_unit = List.filled(job.outline.size(), 0)
  for unit in units {
    var at = unit
    while not has_any[at] or largest_unit[at] < job.bytes[unit] {
      has_any[at] = true
      largest_unit[at] = job.bytes[unit]
      at = job.outline.parent(at)
    }
  }

  bytes = library.totals(at => if has_any[at] { job.bytes[at] } else { 0 })
  costs = sticks.map(
    number => (
      number,
      library.totals(at => if has_any[at] and not draft.holds(number, at) {
        job.cost(number, at)
      } else {
        0
      }),
    )
  )
  Waiting { has_any, bytes, largest_unit, costs }
}

fn Waiting.children(self, job: Job, branch: Size) -> List<Size> {
  job.outline.library.children[branch].filter(child => @has_any[child])
}

// Chooses among the sticks with room for a whole branch, preferring one that has its neighbors.
fn Waiting.best_stick(self, job: Job, draft: Draft, branch: Size, fit: Fit) -> Size? {
  // What's waiting in a folder that's already cut belongs with several different neighbors.
  holders = draft.holder_count(branch)
  if holders > 1 { return none }

  var choices = List<(Int, Int, Size)>()
  for (number, costs) in @costs {
    spare = draft.rooms[number] - costs[branch] - draft.cost_above(job, number, branch)
    if spare < 0 or (holders == 1 and not draft.holds(number, branch)) { continue }
    choices.push(
      (-draft.closeness(job, number, branch), if fit == :tightest { spare } else { -spare }, number)
    )
  }

  choices.min().map(choice => choice.2)
}

data Turn { rank: Int, weight: Int, branch: Size }

fn comes_first(one: Turn, other: Turn) -> Bool {
  if one.rank != other.rank { return one.rank < other.rank }
  if one.weight != other.weight { one.weight > other.weight } else { one.branch < other.branch }
}

fn Waiting.turn(self, job: Job, draft: Draft, branch: Size, order: Order) -> Turn {
  weight = if order == :lumpiest { @largest_unit[branch] } else { @bytes[branch] }

  // A folder that's already on a stick has the first claim to the room there.
  if draft.is_placed(branch) { return Turn { rank: 0, weight, branch } }
  Turn {
    rank: if order == :highest { job.outline.library.entries[branch].depth } else { 1 },
    weight,
    branch,
  }
}
