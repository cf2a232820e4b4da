// An outline and the sticks to divide it among, with the room that each part would need on each.
import ./outline { Outline }
import ./stick { Objection, Stick }

pub data Obstacle { entry: Size, objection: Objection }

// A free entry together with all that's bound to it, as one stick would take it.
pub data Bundle { space: Int = 0, obstacle: Obstacle? = none }

// A name counts before FAT32's limit, since a stick in another format wouldn't store it either.
fn worse(one: Obstacle?, other: Obstacle?) -> Obstacle? {
  if one?.objection == :awkward_name { return one }
  if one is none or other?.objection == :awkward_name { other } else { one }
}

pub type Job {
  pub readonly outline: Frozen<Outline>,
  pub readonly sticks: List<Stick>,
  // These go by stick, and then by entry.
  bundles: List<List<Bundle>>,
  // The listed size of the files in each free entry's bundle.
  pub readonly bytes: List<Int>,
  // What can't be cut any further: loose files, whole folders and folders that are all index.
  pub readonly units: List<Size>,
  // The other folders that have index files, deepest first.
  pub readonly indexed_folders: List<Size>,
}

pub fn Job.new(outline: Frozen<Outline>, sticks: [Stick]) -> Job {
  claim identical(result.outline, outline) and result.sticks == sticks

  var bytes = List.filled(outline.size(), 0), has_files = List.filled(outline.size(), false)
  for at, entry in outline.library.entries {
    if not outline.is_chosen_file(at) { continue }
    anchor = outline.anchor(at)
    bytes[anchor] += entry.size
    has_files[anchor] = true
  }

  bundles_within = outline.library.totals(at => if has_files[at] { 1 } else { 0 })
  anchors = outline.positions_where(at => has_files[at])
  Job {
    outline,
    sticks,
    bundles: sticks.map(stick => bundles_on(stick, outline.value)),
    bytes,
    units: anchors.filter(at => bundles_within[at] == 1),
    indexed_folders: anchors.filter(at => bundles_within[at] > 1).reversed(),
  }
}

fn bundles_on(stick: Stick, outline: Outline) -> List<Bundle> {
  var bundles = List.filled(outline.size(), Bundle {})
  for at, entry in outline.library.entries {
    if not outline.is_chosen(at) { continue }
    edit bundle = bundles[outline.anchor(at)]
    bundle.space += stick.space_for(entry)
    if stick.objection_to(entry) is some(objection) {
      bundle.obstacle = worse(Obstacle { entry: at, objection }, bundle.obstacle)
    }
  }

  bundles
}

// The room that an entry's bundle needs on a stick. One that's refused needs more than there is.
pub fn Job.cost(self, stick: Size, at: Size) -> Int {
  bundle = @bundles[stick][at]
  if bundle.obstacle is none { bundle.space } else { @sticks[stick].capacity + 1 }
}

// An entry's bundle together with those of the folders above it, as an empty stick would take it.
pub fn Job.alone_on(self, stick: Size, entry: Size) -> Bundle {
  var total = copy @bundles[stick][entry]
  for folder in @outline.library.folders_above(entry) {
    total.space += @bundles[stick][folder].space
    total.obstacle = worse(total.obstacle, @bundles[stick][folder].obstacle)
  }

  total
}

pub fn Job.all_sticks(self) -> List<Size> { List.filled_by(@sticks.size, stick => stick) }

pub fn Job.fits_some_stick(self, at: Size) -> Bool {
  @all_sticks().any(stick => {
    need = @alone_on(stick, at)
    need.obstacle is none and need.space <= @sticks[stick].capacity
  })
}
