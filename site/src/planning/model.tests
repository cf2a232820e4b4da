// A slow reading of README.md's rules that goes by paths alone. It shares no code with the page, so
// that a slip there can't change both.
import unicode
import ../rules/stick { Stick }
import ./real_scenes { RealScene }

pub data Model {
  scene: RealScene,
  // Every file and folder, with the library's own as "".
  paths: List<Text>,
}

pub fn Model.new(scene: RealScene) -> Model {
  Model { scene, paths: with_folders(scene.files.map((path, _) => Text(path))) }
}

// For "a/b", this is "", "a" and "a/b".
fn lineage(path: Str) -> List<Text> {
  names = path.split('/').list()
  List.filled_by(if path == "" { 1 } else { names.size + 1 }, count => names[..count].join("/"))
}

fn with_folders(paths: [Text]) -> List<Text> {
  Set.of(paths.flat_map(path => lineage(path))).keys()
}

fn parent(path: Str) -> Str { path[..path.find_last('/') else 0] }

fn name(path: Str) -> Str { path[(path.find_last('/') else -1) + 1..] }

pub fn Model.is_file(self, path: Str) -> Bool { @scene.files.any((file, _) => file == path) }

pub fn Model.is_chosen(self, path: Str) -> Bool {
  not lineage(path).any(it => @scene.marks.skipped.has(it))
}

pub fn Model.chosen_files(self) -> List<Text> {
  @paths.filter(path => @is_file(path) and @is_chosen(path))
}

fn Model.is_index(self, path: Str) -> Bool {
  @scene.marks.indexes.has(parent(path)) and name(path).lower_ascii().starts_with("index")
}

pub fn Model.is_in_index(self, path: Str) -> Bool { lineage(path).any(it => @is_index(it)) }

// The files and folders that have to be on any stick that has this file.
pub fn Model.company(self, file: Str) -> List<Text> {
  above = lineage(file)
  @paths.filter(path => {
    is_tied = lineage(path).any(
      it => (above.has(it) and @scene.marks.whole.has(it))
        or (above.has(parent(it)) and @is_index(it))
    )
    @is_chosen(path) and (above.has(path) or is_tied)
  })
}

// The number and the size of those of these files that are in a branch.
pub fn Model.totals(self, files: [Text], branch: Str) -> (Int, Int) {
  inside = files.filter(file => branch == "" or "{file}/".starts_with("{branch}/"))
  (inside.size, inside.sum(file => @scene.files[file].size))
}

fn block_size(stick: Stick) -> Int {
  gibibytes = (stick.label else stick.capacity).ceil_div(1 << 30)
  match stick.format {
    :fat32 => 4096 << [8, 16, 32].count(step => gibibytes > step)
    :exfat => if gibibytes > 32 { 128 * 1024 } else { 32 * 1024 }
    :ntfs => 4096
    :exact => 1
  }
}

// Whether a stick can hold these files and a note of this size.
pub fn Model.fits_with_note(self, stick: Stick, files: [Text], size: Int) -> Bool {
  note = size.round_up(block_size(stick)) + if stick.format == :ntfs { 1024 } else { 0 }
  @can_hold(stick, files) and @space(stick, files) + note <= @room(stick)
}

fn Model.table_size(self, folder: Str) -> Int {
  inside = @paths.filter(it => it != "" and parent(it) == folder)
  64 + inside.sum(it => 96 + name(it).size / 13 * 32)
}

// The room that these take on a stick, along with the folders that they're in.
pub fn Model.space(self, stick: Stick, paths: [Text]) -> Int {
  with_folders(paths).sum(path => {
    size: Int = if @is_file(path) {
      @scene.files[path].size
    } else if stick.format == :exact {
      0
    } else {
      @table_size(path)
    }

    size.round_up(block_size(stick)) + if stick.format == :ntfs { 1024 } else { 0 }
  })
}

pub fn Model.refuses_name(self, stick: Stick, path: Str) -> Bool {
  twins =
    @paths.filter(it => parent(it) == parent(path) and unicode.lower(it) == unicode.lower(path))
  is_second = twins.any(it => @is_chosen(it) and (@is_file(it), it[..]) < (@is_file(path), path))
  stick.format != :exact and (is_second or is_forbidden(name(path)))
}

const devices: List<Text> = ["CON", "PRN", "AUX", "NUL"]
  + ["COM", "LPT"].flat_map(port => List.filled_by(9, n => "{port}{n + 1}"))

pub fn is_forbidden(name: Str) -> Bool {
  name.bytes.any(byte => `"*:<>?|`.bytes.has(byte))
    or name.bytes.last() is some('.' | ' ')
    or devices.any(device => "{name.first_bytes(5).upper_ascii()}.".starts_with("{device}."))
}

pub fn Model.refuses_size(self, stick: Stick, path: Str) -> Bool {
  if stick.format != :fat32 { return false }
  if @is_file(path) {
    @scene.files[path].size > 4_294_967_295
  } else {
    @table_size(path) > 2_097_152
  }
}

fn Model.strangers(self, stick: Stick) -> Model {
  Model(RealScene { has_videos: false, files: @scene.strangers.get(stick.id) else Map() })
}

fn Model.strangers_space(self, stick: Stick) -> Int {
  strangers = @strangers(stick)
  strangers.space(stick, strangers.paths)
}

pub fn Model.room(self, stick: Stick) -> Int { max(0, stick.capacity - @strangers_space(stick)) }

pub fn Model.is_filled(self, stick: Stick) -> Bool {
  not @strangers(stick).paths.is_empty() and @room(stick) == 0
}

// The strangers that a file or a folder would clash with.
pub fn Model.clashes(self, stick: Stick, path: Str) -> List<Text> {
  @strangers(stick).chosen_files().filter(stranger => {
    (ours, theirs): (Text, Text) = if stick.format == :exact {
      (path, stranger)
    } else {
      (unicode.lower(path), unicode.lower(stranger))
    }

    ours == theirs or (@is_file(path) and theirs.starts_with("{ours}/"))
  })
}

pub fn Model.can_hold(self, stick: Stick, paths: [Text]) -> Bool {
  paths.is_empty()
    or (@could_hold_if_wiped(stick, paths)
      and @space(stick, paths) <= @room(stick)
      and not @is_filled(stick)
      and with_folders(paths).all(it => @clashes(stick, it).is_empty()))
}

pub fn Model.could_hold_if_wiped(self, stick: Stick, paths: [Text]) -> Bool {
  @space(stick, paths) <= stick.capacity
    and not with_folders(paths).any(it => @refuses_name(stick, it) or @refuses_size(stick, it))
}

// The text of each stick's note, if the sticks are given these files.
pub fn Model.notes(self, given: [List<Text>]) -> List<Text?> {
  folders = @paths
    .filter(path => not @is_file(path) and lineage(path).size is 2 | 3)
    .sorted_by(path => lineage(path).map(it => (unicode.lower(it), it)))
  var lines = ""
  for folder in folders {
    inside = @chosen_files().filter(file => file.starts_with("{folder}/"))
    var places = List<Text>()
    for number, stick in @scene.sticks {
      if inside.any(file => given[number].has(file)) { places.push(stick.name) }
    }

    if inside.any(file => not given.any(files => files.has(file))) { places.push("left out") }
    if inside != [] { lines += "{folder}: {places.join(", ")}\r\n" }
  }

  List.filled_by(given.size, number => if given[number] == [] {
    none
  } else {
    "This is {@scene.sticks[number].name}\r\n{lines}"
  })
}
