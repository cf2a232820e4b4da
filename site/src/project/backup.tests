import ../rules/fixtures { files }
import ./steps { copied_example }

test "a backup with a path that leaves the library is refused" {
  backup = json.encode(copied_example())
  expect Project.from_backup(backup) == copied_example()
  expect Project.from_backup(backup.replace(`"a"`, each(`"../a"`, `"/a"`, `"a\nb"`))) is none
}

test "a backup that lists a folder as a file is refused" {
  backup = json.encode(Project { ..Project.empty(), listing: Frozen.of(files("1 a/x, 2 b")) })
  expect Project.from_backup(backup) is not none
  expect Project.from_backup(backup.replace(`"b"`, `"a"`)) is none
}

test "a backup that passes a listed file off as a note is refused" {
  backup = json.encode(Project { ..Project.empty(), listing: Frozen.of(files("1 a")) })
  expect Project.from_backup(backup) is not none
  expect Project.from_backup(backup.replace(`"size":1`, `"size":1,"note":"x"`)) is none
}

test "a backup keeps the notes' room, and is refused if that's beyond any size" {
  project = Project { ..Project.empty(), setup: Setup { leaves_notes: true, kept_note_room: 77 } }
  backup = json.encode(project)
  expect Project.from_backup(backup) == project
  expect Project.from_backup(backup.replace("77", "10000000000001")) is none
}

test "a backup in which two sticks share an id is refused" {
  var project = copied_example()
  project.setup.sticks[3].id = 0
  expect Project.from_backup(json.encode(project)) is none
}

test "a backup keeps a stick's label, and is refused if that's under the capacity" {
  var project = copied_example()
  project.setup.sticks[0].label = 16_000_000_000
  backup = json.encode(project)
  expect Project.from_backup(backup) == project
  expect Project.from_backup(backup.replace("16000000000", "15499999999")) is none
}
