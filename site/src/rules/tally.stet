// The figures that the page shows for a plan.
import ./library { root }
import ./plan { Plan }
import ./stick { Stick }

// Each list has a total for every entry, which covers all that's inside it.
pub data Tally {
  chosen_files: List<Int>,
  chosen_bytes: List<Int>,
  left_out_files: List<Int>,
  left_out_bytes: List<Int>,
  bytes_by_stick: List<List<Int>>,
}

pub fn Tally.new(plan: Plan) -> Tally {
  Tally {
    chosen_files: count_files(plan, at => plan.outline.is_chosen(at)),
    chosen_bytes: count_bytes(plan, at => plan.outline.is_chosen(at)),
    left_out_files: count_files(plan, at => plan.left_out.has(at)),
    left_out_bytes: count_bytes(plan, at => plan.left_out.has(at)),
    bytes_by_stick: plan.loads.map(load => count_bytes(plan, at => load.holds(at))),
  }
}

fn count_files(plan: Plan, counts: fn(Size) -> Bool) -> List<Int> {
  tree = plan.outline.library
  tree.totals(at => if tree.entries[at].is_file() and counts(at) { 1 } else { 0 })
}

fn count_bytes(plan: Plan, counts: fn(Size) -> Bool) -> List<Int> {
  tree = plan.outline.library
  tree.totals(at => if tree.entries[at].is_file() and counts(at) {
    tree.entries[at].size
  } else {
    0
  })
}

// The uncut branches that a stick carries, largest first.
pub fn Tally.pieces_on(self, plan: Plan, number: Size) -> List<Size> {
  pieces = plan.loads[number].held.keys().filter(at => is_piece(plan, at))
  pieces.sorted_by(at => -@bytes_by_stick[number][at])
}

fn is_piece(plan: Plan, at: Size) -> Bool {
  is_under_cut = at == root or plan.is_cut(plan.outline.parent(at))
  is_under_cut and plan.outline.roles[at] == :free and not plan.is_cut(at)
}

// The bytes that go on second and later copies of index files.
pub fn Tally.repeated_bytes(self) -> Int {
  @bytes_by_stick.sum(bytes => bytes[root]) - @carried_bytes()
}

pub fn Tally.carried_bytes(self) -> Int { @chosen_bytes[root] - @left_out_bytes[root] }

// The number of folders that are cut, not counting the library's own.
pub fn cut_count(plan: Plan) -> Int {
  plan.outline.positions_where(at => at != root and plan.is_cut(at)).size
}

// The part of a branch that's on one stick, or with no stick, the part that's left out.
pub data Share { stick: Stick?, bytes: Int }

pub fn Tally.shares(self, plan: Plan, at: Size) -> List<Share> {
  var shares = plan.holders(at)
    .map(number => Share { stick: plan.loads[number].stick, bytes: @bytes_by_stick[number][at] })
  if @left_out_files[at] > 0 {
    shares.push(Share { stick: none, bytes: @left_out_bytes[at] })
  }

  shares
}

pub fn Share.name(self) -> Text { @stick?.name else "Left out" }

// The ending of the class that colors this share.
pub fn Share.color(self) -> Int { @stick?.color() else -1 }
