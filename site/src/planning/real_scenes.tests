// Draws libraries and sticks like real ones: any number of sticks in any mix of formats, sizes on
// and around the formats' limits, dates, and names and folders that a stick refuses.
import random
import ../listing/listing { Listing, Version }
import ../rules/changes { FilesByStick }
import ../rules/job { Job }
import ../rules/library { Library }
import ../rules/marks { Marks }
import ../rules/outline { Outline }
import ../rules/stick { Format, Stick }
import ../sizes { ByteCount }
import ./scenes { prefix }

const gibibyte = 1 << 30

const folders: List<Text> = ["", "a", "ab", "b", "a/p", "a/q", "b/p", "a/p/r", "a/index_files"]
const awkward_folders: List<Text> = ["A", "b/why?", "a/Lpt9", "b "]
const names: List<Text> = ["index.html", "x", "y", "z.iso", "guía de redes y routers.pdf"]

const awkward_names: List<Text> = [
  "INDEX.html",
  "X",
  "P",
  "a:b",
  "aux.c",
  "y.",
  "GUÍA de redes y routers.pdf",
]

const dates: List<Text> = ["", "May", "June", "July"]

pub data RealScene {
  // With videos, FAT32's limit decides what fits. With small pages, rounding to blocks does.
  has_videos: Bool,
  files: Listing = Map(),
  marks: Marks = Marks {},
  sticks: List<Stick> = [],
  strangers: FilesByStick = Map(),
}

pub fn RealScene.draw(edit rng: random.Rng) -> RealScene {
  var scene = RealScene { has_videos: rng.below(2) == 0 }
  for _ in 0..rng.below(30) { scene.write_file(edit rng) }
  if scene.has_videos and rng.below(6) == 0 { scene.crowd_folder(edit rng) }
  for _ in 0..rng.below(6) { scene.change_mark(edit rng) }
  for _ in 0..rng.below(8) { scene.put_stick(edit rng) }
  for _ in 0..rng.below(3) { scene.leave_strangers(edit rng) }
  scene
}

// A few files on sticks that have just about the room for them.
pub fn RealScene.tight(edit rng: random.Rng) -> RealScene {
  var scene = RealScene { has_videos: false }
  scene.grow(edit rng)
  scene.grow(edit rng)
  for id in 0..2 + rng.below(3) {
    capacity = 100 * (4 + rng.below(14)) + rng.below(60)
    scene.sticks.push(Stick { id, name: "Stick {id}", capacity, format: :exact })
  }

  if rng.below(3) == 0 { scene.change_mark(edit rng) }
  scene
}

// Some files come, and some change their size.
pub fn RealScene.grow(edit self, edit rng: random.Rng) {
  for _ in 0..1 + rng.below(4) {
    path = "{prefix(pick(edit rng, folders[..5]))}{pick(edit rng, names[..3])}"
    @files[path] = Version { size: 100 * (1 + rng.below(8)), modified: "May" }
  }
}

// Files come, go and are edited, and now and then a mark or a stick changes.
pub fn RealScene.pass_month(edit self, edit rng: random.Rng) {
  for path in @files.keys() {
    match rng.below(10) {
      0 => _ = @files.swap_remove(path)
      1 => @files[path].modified = pick(edit rng, dates)
      else => {}
    }
  }

  for _ in 0..rng.below(6) { @write_file(edit rng) }
  if rng.below(3) == 0 { @change_mark(edit rng) }
  if rng.below(3) == 0 { @put_stick(edit rng) }
  if rng.below(8) == 0 { _ = @sticks.pop() }
  if rng.below(4) == 0 { @leave_strangers(edit rng) }
  if rng.below(2) == 0 { @lend(edit rng) }
}

pub fn RealScene.lend(edit self, edit rng: random.Rng) {
  for edit stick in @sticks { stick.is_away = rng.below(3) == 0 }
}

pub fn RealScene.job(self) -> Job {
  sticks = @sticks.map(stick => stick.with_strangers(@strangers.get(stick.id) else Map()))
  Job(Frozen.of(Outline(Frozen.of(Library(@files)), @marks)), sticks)
}

// These have the library's own kinds of name, so they often clash with it.
pub fn RealScene.draw_strangers(self, edit rng: random.Rng) -> Listing {
  var other = RealScene { has_videos: @has_videos }
  for _ in 0..rng.below(4) { other.write_file(edit rng) }
  odd: List<Text> = ["fotos/x.jpg", "ab", "AB", "b/x/mine", "b/Y/mine", "A/mine", "a/P"]
  if rng.below(2) == 0 {
    other.files[pick(edit rng, odd)] = Version { size: rng.below(3) }
  }

  other.files.filter((path, _) => not other.files.any((inner, _) => inner.starts_with("{path}/")))
}

fn RealScene.leave_strangers(edit self, edit rng: random.Rng) {
  if @sticks.is_empty() { return }
  id = pick(edit rng, @sticks).id
  @strangers[id] = @draw_strangers(edit rng)
}

fn pick<T: Copy>(edit rng: random.Rng, choices: [T]) -> T { choices[rng.below(choices.size)] }

fn near(edit rng: random.Rng, size: Int) -> Int { max(0, size + rng.below(3) - 1) }

fn RealScene.write_file(edit self, edit rng: random.Rng) {
  oddity = rng.below(24)
  folder = pick(edit rng, if oddity == 0 { awkward_folders } else { folders })
  name = pick(edit rng, if oddity is 1 | 2 { awkward_names } else { names })
  size = if @has_videos and rng.below(3) > 0 {
    pick(edit rng, [1, 1, 2, 3, 4, 4, 5, 9]) * gibibyte
  } else {
    pick(edit rng, [0, 1, 1, 2, 3, 4, 8, 32]) * 4096
  }

  modified = pick(edit rng, dates)
  @files["{prefix(folder)}{name}"] = Version { size: near(edit rng, size), modified }
}

// One long name stands in for thousands, and leaves FAT32's table room for only a few more.
fn RealScene.crowd_folder(edit self, edit rng: random.Rng) {
  name = "n".repeat(13 * (65_531 - rng.below(8)))
  @files["{prefix(pick(edit rng, folders))}{name}"] = Version { size: 1 }
}

fn RealScene.change_mark(edit self, edit rng: random.Rng) {
  folder = pick(edit rng, folders)
  match rng.below(5) {
    0 | 1 => @marks.set_whole(folder, not @marks.whole.has(folder))
    2 | 3 => @marks.set_index(folder, if @marks.indexes.has(folder) { none } else { "index*" })
    else => {
      path = pick(edit rng, folders[1..] + @files.map((file, _) => Text(file)))
      @marks.set_chosen(path, @marks.skipped.has(path))
    }
  }
}

// Adds a stick, or changes one. The ids have gaps and are out of order, as they are after removals.
fn RealScene.put_stick(edit self, edit rng: random.Rng) {
  room = if @has_videos {
    pick(edit rng, [2, 4, 5, 6, 8, 8, 10, 16, 32]) * gibibyte
  } else {
    pick(edit rng, [2, 6, 12, 16, 24, 32, 48, 64, 128]) * 4096
  }

  capacity = near(edit rng, room)
  printed = max(capacity, near(edit rng, pick(edit rng, [0, 8, 16, 32, 64]) * gibibyte))
  label: ByteCount? = if rng.below(2) == 0 { printed } else { none }
  id: Size = rng.below(12)
  format = pick(edit rng, [Format.fat32, :fat32, :exfat, :ntfs, :exact])
  @sticks.retain(stick => stick.id != id)
  @sticks.push(Stick { id, name: "Stick {id}", capacity, format, label })
}
