// The copy and delete lists that take each stick from what it holds to what the plan gives it.
import ../listing/listing { FilePath, Listing }
import ../sizes { ByteCount }
import ./load { Load }
import ./plan { Plan }

// What's really on the sticks, by each one's id.
pub type Record = Map<Size, Listing>

pub data Changes { to_delete: Listing, to_copy: Listing }

pub fn Changes.between(now: Listing, wanted: Listing) -> Changes {
  // Just the files that aren't wanted are deleted.
  claim every path: FilePath {
    result.to_delete.has(path) == (now.has(path) and not wanted.has(path))
  }

  // Just the files that are missing or out of date are copied.
  claim every path, version in wanted {
    result.to_copy.has(path) == not (now.get(path) is some(held) and held.matches(version))
  }

  claim every path, version in result.to_copy { wanted.get(path) == version }

  // Afterward the stick has the wanted files and no others, each at the size that was planned for.
  claim every path: FilePath { result.size_afterward(now, path) == wanted.get(path)?.size }

  Changes {
    to_delete: now.filter((path, _) => not wanted.has(path)),
    to_copy: wanted.filter(
      (path, version) => not (now.get(path) is some(held) and held.matches(version))
    ),
  }
}

spec fn Changes.size_afterward(self, now: Listing, path: FilePath) -> ByteCount? {
  if @to_copy.get(path) is some(copied) { return copied.size }
  if @to_delete.has(path) { none } else { now.get(path)?.size }
}

pub fn Changes.is_empty(self) -> Bool { @to_delete.is_empty() and @to_copy.is_empty() }

fn contents_of(load: Load) -> Listing {
  var contents: Listing = Map()
  for at in load.held {
    entry = load.outline.library.entries[at]
    if entry.version is some(version) { contents[entry.path] = version }
  }

  contents
}

// What the sticks will hold once a plan has been carried out.
pub fn record_of(plan: Plan) -> Record {
  Map.of(plan.loads, load => (load.stick.id, contents_of(load)))
}

// The changes for each of a plan's sticks, in their order.
pub fn changes_for(plan: Plan, record: Record) -> List<Changes> {
  plan.loads.map(load => Changes.between(record.get(load.stick.id) else Map(), contents_of(load)))
}
