import ../rules/fixtures { files }
import ./steps { check, copied_example }

test "a removed stick takes its record along, so the next to have its id starts empty" {
  var project = copied_example()
  project.remove_stick(1)
  expect project.setup.unused_id() == 1
  expect project.record.keys() == [0, 2, 3]
}

test "strangers go with a wipe, a removal or the example, and a backup can't record one" {
  var project = copied_example()
  check(edit project, 1, files("1 a, 2 theirs"))
  backup = json.encode(project)
  expect Project.from_backup(backup) == project and project.strangers.value[1] == files("2 theirs")
  expect Project.from_backup(backup.replace(`"theirs"`, `"a"`)) is none
  match each(0..3) {
    0 => project.wipe(1)
    1 => project.remove_stick(1)
    else => project.use_listing(files("2 theirs"), [])
  }

  expect project.strangers.is_empty()
}
