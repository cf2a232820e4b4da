// The copy and delete lists that take each stick from what it holds to what the plan gives it.
import ../listing/listing { FilePath, Listing, Version }
import ../sizes { ByteCount }
import ./load { Load, listed_size, listed_sizes_fit, note_room_is_counted }
import ./plan { Plan }

// Some files for each stick, by its id.
pub type FilesByStick = Map<Size, Listing>

// The library's copies and the notes that the page believes each stick holds. It learns that only
// from marking and checking, so a real stick may differ. The strangers are kept apart from it.
pub type Record = FilesByStick

// A note isn't a copy of anything, even if the library has gained its path.
pub fn has_copy(record: Record, id: Size, path: Str) -> Bool {
  record.get(id)?.get(path) is some(held) and held.note is none
}

pub data Changes { to_delete: Listing, to_copy: Listing }

pub fn Changes.between(now: Listing, wanted: Listing) -> Changes {
  // Just the files that aren't wanted are deleted.
  claim every path: FilePath {
    result.to_delete.has(path) == (now.has(path) and not wanted.has(path))
  }

  claim every path, version in result.to_delete { now.get(path) == version }

  // Just the files that are missing or out of date are copied.
  claim every path, version in wanted {
    result.to_copy.has(path) == not (now.get(path) is some(held) and held.matches(version))
  }

  claim every path, version in result.to_copy { wanted.get(path) == version }

  // Afterward the stick has the wanted files and no others, each at the size that was planned for.
  claim every path: FilePath { result.size_afterward(now, path) == wanted.get(path)?.size }

  Changes {
    to_delete: now.filter((path, _) => not wanted.has(path)),
    to_copy: wanted.filter(
      (path, version) => not (now.get(path) is some(held) and held.matches(version))
    ),
  }
}

spec fn Changes.size_afterward(self, now: Listing, path: FilePath) -> ByteCount? {
  if @to_copy.get(path) is some(copied) { return copied.size }
  if @to_delete.has(path) { none } else { now.get(path)?.size }
}

pub fn Changes.is_empty(self) -> Bool { @to_delete.is_empty() and @to_copy.is_empty() }

fn contents_of(load: Load) -> Listing {
  claim is_listing_of(result, load)
  claim if not load.held.is_empty() {
    result.values().sum(version => version.size) + load.note_space() <= load.used
  }

  var contents: Listing = Map()
  held = load.held.keys()
  for done, at in held {
    invariant every path: Text {
      is_done = load.outline.library.find(path) is some(it) and held[..done].has(it)
      contents.get(path) == if is_done { load.version_of(path) } else { none }
    }

    invariant contents.values().sum(version => version.size)
      == held[..done].sum(it => listed_size(load.outline.value, it))

    entry = load.outline.library.entries[at]
    prove load.outline.library.find(entry.path) == at and not held[..done].has(at)
    prove not contents.has(entry.path)
    if entry.version is some(version) { contents[entry.path] = version }
  }

  proof listed_sizes_fit(load)
  if held.first() is some(at) {
    proof note_room_is_counted(load, at)
  }

  contents
}

// These are just the load's files, with their sizes and dates, and they fit on its stick.
spec fn is_listing_of(files: Listing, load: Load) -> Bool {
  (every path: Text { files.get(path) == load.version_of(path) })
    and files.values().sum(version => version.size) <= load.stick.room()
}

fn given_to(plan: Plan, number: Size) -> Listing {
  claim is_given(result, plan, number)

  var files = contents_of(plan.loads[number])
  if plan.notes[number] is some(note) { files[note.path] = note.version() }
  files
}

// These are just the stick's planned files and its note, and they fit on it if the note has room.
spec fn is_given(files: Listing, plan: Plan, number: Size) -> Bool {
  (every path: Text { files.get(path) == version_for(plan, number, path) })
    and if plan.notes[number] is none or plan.room(number) >= 0 {
      files.values().sum(version => version.size) <= plan.loads[number].stick.room()
    }
}

// What a plan gives a stick at this path, which is a file of the library's or the stick's note.
spec fn version_for(plan: Plan, number: Size, path: Str) -> Version? {
  if plan.notes[number] is some(note) and note.path == path { return note.version() }
  plan.loads[number].version_of(path)
}

// What the stick with this id will hold once a plan has been carried out, if the plan has it.
pub fn planned_for(plan: Plan, id: Size) -> Listing? {
  given_to(plan, try plan.loads.find_last_where(load => load.stick.id == id))
}

// What the sticks will hold once a plan has been carried out.
pub fn record_of(plan: Plan) -> Record {
  claim every id, _ in result {
    any load in plan.loads { load.stick.id == id }
  }

  claim if plan.loads.all_distinct(load => load.stick.id) {
    every number, load in plan.loads {
      result.get(load.stick.id) is some(files) and is_given(files, plan, number)
    }
  }

  claim every id: Size { identical(result.get(id), planned_for(plan, id)) }

  Map.of(plan.loads, load => {
    (load.stick.id, planned_for(plan, load.stick.id) else panic("the plan has its own sticks"))
  })
}

// Gives each copy that has no date the date that it's listed with, so that a later one is noticed.
pub fn with_dates(record: Record, listed: Listing) -> Record {
  claim has_same_files(result, record)

  var dated = copy record
  for id, held in record {
    invariant has_same_files(dated, record)

    dated[id] = dated_copies(held, listed)
  }

  dated
}

// The two have the same paths on each stick, at the same sizes.
pub spec fn has_same_files(one: Record, other: Record) -> Bool {
  every id: Size {
    every path: FilePath {
      one.get(id)?.get(path)?.size == other.get(id)?.get(path)?.size
    }
  }
}

fn dated_copies(held: Listing, listed: Listing) -> Listing {
  claim every path: FilePath { result.get(path)?.size == held.get(path)?.size }

  var dated = copy held
  for path, version in held {
    if version.modified == "" and listed.get(path) is some(current) and version.matches(current) {
      dated[path] = current
    }
  }

  dated
}

// The changes for each of a plan's sticks, in their order.
pub fn changes_for(plan: Plan, record: Record) -> List<Changes> {
  claim result.size == plan.loads.size
  claim every number, load in plan.loads {
    result[number].lead_to(plan, number, record.get(load.stick.id) else Map())
  }

  // Nothing is copied over a stranger, and none is deleted unless the record has it as a copy.
  claim every number, load in plan.loads {
    every path, _ in load.stick.strangers.files {
      not result[number].to_copy.has(path)
        and (not result[number].to_delete.has(path) or record.get(load.stick.id)?.has(path) == true)
    }
  }

  // Neither a file nor a note is planned where a stranger is.
  prove every number, load in plan.loads {
    every path, _ in load.stick.strangers.files { version_for(plan, number, path) is none }
  }

  plan.all_sticks()
    .map(number => changes_to(plan, number, record.get(plan.loads[number].stick.id) else Map()))
}

fn changes_to(plan: Plan, number: Size, now: Listing) -> Changes {
  claim result.lead_to(plan, number, now)

  Changes.between(now, given_to(plan, number))
}

// Following these leaves just what's planned, at its sizes, and nothing's done needlessly.
spec fn Changes.lead_to(self, plan: Plan, number: Size, now: Listing) -> Bool {
  every path: FilePath {
    wanted = version_for(plan, number, path)
    is_current = wanted is some(version) and now.get(path) is some(held) and held.matches(version)
    @size_afterward(now, path) == wanted?.size
      and @to_delete.get(path) == (if wanted is none { now.get(path) } else { none })
      and @to_copy.get(path) == (if is_current { none } else { wanted })
  }
}
