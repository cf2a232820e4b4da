// Opens a backup, which may have been damaged or edited by hand.
part of project

pub fn Project.from_backup(text: Str) -> Project? {
  claim if result is some(opened) {
    has_only_files(opened.listing.value)
      and opened.setup.has_distinct_ids()
      and opened.records_no_stranger()
  }

  project = try json.try_decode<Project>(text)
  if not project.setup.has_distinct_ids() or not project.records_no_stranger() { return none }
  folders = folders_in(project.listing.value)
  if project.listing.any((path, _) => folders.has(path)) { return none }

  // A script would write such a file from the backup, in place of copying it.
  if project.listing.any((_, version) => version.note is not none) { none } else { project }
}

// Two sticks with one id would share a record, and be given each other's files to delete.
fn Setup.has_distinct_ids(self) -> Bool {
  claim result == @sticks.all_distinct(stick => stick.id)

  Map.of(@sticks, stick => (stick.id, stick)).size == @sticks.size
}

// A list deletes only what's recorded, so this is what keeps it from deleting a stranger.
fn Project.records_no_stranger(self) -> Bool {
  @strangers.all((id, files) => files.all((path, _) => @record.get(id)?.has(path) != true))
}
