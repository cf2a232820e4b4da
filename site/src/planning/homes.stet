// Where things are already, so that they can be left there. A bundle's *home* is the stick that's
// recorded with the most of it up to date.
//
// A unit is *shared* if a file of its is recorded on two sticks. That happens halfway through a
// move, when the new stick has been marked as copied and the old one hasn't. Either may keep it for
// nothing, so it shouldn't be copied to a third just because its home is full.
import ../rules/changes { Record }
import ../rules/job { Job }
import ./draft { Draft }
import ./pouring { Strategy, pour }

pub type Homes {
  // Each bundle's home among all the sticks, among those at hand, and among those away.
  pub readonly anywhere: List<Size?>,
  pub readonly at_hand: List<Size?>,
  pub readonly away: List<Size?>,
  // The bytes of each bundle that are up to date, or none if a stick has no part of it. This goes
  // by stick, and then by entry.
  up_to_date: List<List<Int?>>,
  shared: Set<Size>,
  // The sticks, in the order that they're asked to keep shared units. At first that's from the one
  // with the most room beside what it has.
  asking_order: List<Size>,
}

pub fn Homes.new(job: Job, record: Record) -> Homes {
  var anywhere: List<Size?> = List.filled(job.outline.size(), none)
  var at_hand = anywhere, away = anywhere
  nothing: List<Int?> = List.filled(job.outline.size(), none)
  var up_to_date = job.sticks.map(_ => nothing)
  var is_seen = List.filled(job.outline.size(), false), is_shared = copy is_seen
  var spare = job.sticks.map(stick => stick.room())
  for number in job.all_sticks() {
    files = record.get(job.sticks[number].id) else continue
    edit peers = if job.was_away(number) { away } else { at_hand }
    for path, held in files {
      if held.note is not none { continue }
      at = job.outline.library.find(path) else continue
      listed = job.outline.library.entries[at].version else continue
      anchor = job.outline.anchor(at)
      current = if held.matches(listed) { held.size } else { 0 }
      up_to_date[number][anchor] = (up_to_date[number][anchor] else 0) + current
      if has_more(up_to_date, anchor, number, anywhere[anchor]) { anywhere[anchor] = number }
      if has_more(up_to_date, anchor, number, peers[anchor]) { peers[anchor] = number }
      if replace(edit is_seen[at], true) { is_shared[anchor] = true }
      spare[number] -= listed.size
    }
  }

  shared = Set.of(job.units.filter(unit => is_shared[unit]))
  asking_order = job.all_sticks().sorted_by(number => -spare[number])
  Homes { anywhere, at_hand, away, up_to_date, shared, asking_order }
}

fn has_more(up_to_date: [List<Int?>], anchor: Size, number: Size, best: Size?) -> Bool {
  (up_to_date[number][anchor] else 0) > (up_to_date[best else return true][anchor] else 0)
}

pub fn Homes.are_none(self) -> Bool { @anywhere.all(home => home is none) }

pub fn Homes.has_part(self, number: Size, at: Size) -> Bool { @up_to_date[number][at] is not none }

pub fn Homes.shares(self, number: Size, unit: Size) -> Bool {
  @shared.has(unit) and @has_part(number, unit)
}

// The planner tries each of these. In the first, a shared unit has its home like any other. But a
// stick may do better to give that up than a unit of its own, since another stick has it already.
// So in the other two, it's only kept in the room that's left, with the sticks asked in either
// order.
pub fn Homes.ways_to_keep_shared(self) -> List<Homes> {
  if @shared.is_empty() { return [self] }
  var own_first = copy self
  for unit in @shared {
    own_first.anywhere[unit] = none
    own_first.at_hand[unit] = none
    own_first.away[unit] = none
  }

  [self, own_first, Homes { ..own_first, asking_order: @asking_order.reversed() }]
}

// Takes a draft's sticks for the homes. A shared unit that it has moved may yet go back.
pub fn Homes.as_in(self, job: Job, draft: Draft) -> Homes {
  anywhere = List.filled_by(job.outline.size(), at => {
    holder = try draft.first_holder(at)
    if @shared.has(at) and not @has_part(holder, at) { none } else { holder }
  })

  Homes { ..self, anywhere }
}

// Each stick keeps the shared units that are still unplaced, if it may and there's room. Those with
// the best copy of one are asked first.
pub fn Homes.keep_shared(
  self,
  edit draft: Draft,
  job: Job,
  strategy: Strategy,
  may_keep: fn(Size, Size) -> Bool,
) {
  for is_any_copy in [false, true] {
    for number in @asking_order {
      units = draft.unplaced(@shared.keys()).filter(unit => {
        bytes = @up_to_date[number][unit] else return false
        may_keep(number, unit)
          and (is_any_copy or @up_to_date.all(it => (it[unit] else 0) <= bytes))
      })

      pour(edit draft, job, units, [number], strategy)
    }
  }
}

// The number of units that a draft leaves on none of their sticks: those that are shared, and then
// all. This chooses among the ways to keep shared units, so without any it isn't counted.
pub fn Homes.moves(self, job: Job, draft: Draft) -> (Int, Int) {
  if @shared.is_empty() { return (0, 0) }
  moved = job.units.filter(unit => {
    @anywhere[unit] is not none
      and not @asking_order.any(number => draft.holds(number, unit) and @has_part(number, unit))
  })

  (moved.count(unit => @shared.has(unit)), moved.size)
}

pub fn Homes.bytes_to_copy(self, job: Job, draft: Draft, bundles: [Size]) -> Int {
  var total = 0
  for number, present in @up_to_date {
    for at in bundles {
      if draft.holds(number, at) { total += job.bytes[at] - (present[at] else 0) }
    }
  }

  total
}
