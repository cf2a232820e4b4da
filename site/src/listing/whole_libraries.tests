// Libraries of many folders are written as the page's two commands would write them, and read back.
import random
import ./reading { decode, read_listing }

// Names are made of the pieces that are easiest to take for some other part of a listing.
const pieces: List<Text> = [
  "a", "ab", "Guía ñ", "手册📚", " ", ".x", "-", "'", "01", "1,250", "700 MB", "4K", "PM", "p. m.",
  "Directory of D", "Directorio de C", "2 File(s)", " archivos", "Volume ", "Docs", "\u{a0}",
]

const linux_pieces: List<Text> = ["C:", "<DIR>", "09:15", "*", "\"", "..."]

data File { name: Text, size: Int, minute: Int }

// `names` leads from the library's own folder to this one.
data Folder { names: List<Text> = [], subfolders: List<Text> = [], files: List<File> = [] }

fn Folder.path_of(self, file: File) -> Text { (@names + [file.name]).join("/") }

fn draw_library(seed: u64, is_windows: Bool) -> List<Folder> {
  var rng = random.new(seed), folders: List<Folder> = [Folder {}]
  choices = if is_windows { pieces } else { pieces + linux_pieces }
  for _ in 0..rng.below(1 << rng.below(9)) {
    name = rng.sample(choices, 1 + rng.below(3)).join("")
    edit folder = folders[rng.below(folders.size)]
    if folder.subfolders.has(name) or folder.files.any(file => file.name == name) { continue }
    if is_windows and (name.ends_with(" ") or name.ends_with(".")) { continue }

    if rng.below(3) == 0 {
      folder.subfolders.push(name)
      names = folder.names + [name]
      folders.push(Folder { names })
    } else {
      folder.files.push(File { name, size: rng.below(1 << rng.below(43)), minute: rng.below(60) })
    }
  }

  folders.sorted_by(folder => folder.names[..])
}

fn expect_every_file(saved: [u8], folders: [Folder]) {
  found = read_listing(decode(saved) else "not text")
  expect found.problems == []
  written = folders.flat_map(folder => folder.files.map(file => (folder.path_of(file), file)))
  expect found.files.map((path, version) => "{path}={version.size}")
    == written.map(((path, file)) => "{path}={file.size}")

  // Two files have the same date just when they were written with the same one.
  dates = written.map(((path, file)) => (found.files[path].modified, file.minute))
  expect dates.all(date => date.0 != "")
  expect Set.of(dates).size == Set.of(dates.map(date => date.0)).size
  expect Set.of(dates).size == Set.of(dates.map(date => date.1)).size
}

test "every file comes back from find's listing" (seed: u64) {
  folders = draw_library(seed, false)
  var text = ""
  for folder in folders {
    for file in folder.files {
      seconds = 1_767_225_600 + 60 * file.minute
      text.add("{file.size}\t{seconds}.2500000000\t{folder.path_of(file)}\n")
    }
  }

  expect_every_file(text.bytes, folders)
}

test "du's listing gives the library's files and no other, with its total too" (seed: u64) {
  folders = draw_library(seed, true)
  var text = "", paths = List<Text>(), total = 0
  for folder in folders {
    for file in folder.files {
      // The sizes are kept small enough for their total to be one.
      text.add("{file.size % 1000}\t./{folder.path_of(file)}\n")
      paths.push(folder.path_of(file))
      total += file.size % 1000
    }
  }

  last = each("#\ttotal", "# total", "1.5G\ttotal").replace("#", "{total}")
  found = read_listing("{text}{total}\t.\n{last}{each("", "\n", "\r\n \r\n")}")
  expect found.files.map((path, _) => Text(path)) == paths
  expect found.problems.map(problem => problem.text) == [last]
}

table Locale | is_spanish: Bool | clock: Str {
  american   | false            | "01/05/2027  09:# PM"
  british    | false            | "05/01/2027  21:#"
  canadian   | false            | "2027-01-05  09:# AM"
  spanish    | true             | "05/01/2027  09:#"
  mexican    | true             | "05/01/2027  09:# p.\u{a0}m."
  cuban      | true             | "05/01/2027  09:# a. m."
}

table Top | path: Str {
  drive   | `D:`
  folder  | `C:\Users\Ana María\Docs`
  share   | `\\server\Docs`
}

fn dir_lines(folder: Folder, top: Top, locale: Locale) -> List<Text> {
  path = ([Text(top.path)] + folder.names).join(`\`)
  heading = if locale.is_spanish { "Directorio de" } else { "Directory of" }
  var lines: List<Text> = ["", " {heading} {if path == "D:" { `D:\` } else { path }}", ""]
  dots: List<Text> = if path == "D:" { [] } else { [".", ".."] }
  for name in dots + folder.subfolders {
    lines.push("{locale.clock.replace("#", "00")}    <DIR>          {name}")
  }

  for file in folder.files {
    time = locale.clock.replace("#", file.minute.zero_pad(2))
    lines.push("{time}{"{file.size}".pad_start(18)} {file.name}")
  }

  lines + [dir_total(folder.files, locale)]
}

fn dir_total(files: [File], locale: Locale) -> Text {
  noun = if locale.is_spanish { "archivos" } else { "File(s)" }
  "{"{files.size}".pad_start(16)} {noun} {"{files.sum(file => file.size)}".pad_start(14)} bytes"
}

test "every file comes back from dir's listing" (seed: u64, top: Top, locale: Locale) {
  folders = draw_library(seed, true)
  body = folders.flat_map(folder => dir_lines(folder, top, locale)).join("\n")
  total = dir_total(folders.flat_map(folder => folder.files), locale)
  text = if locale.is_spanish {
    """
       El volumen de la unidad D no tiene etiqueta.
       El número de serie del volumen es: 1A2B-3C4D
      {body}

           Total de archivos en la lista:
      {total}
                     2 dirs      9000000000 bytes libres
      """
  } else {
    """
       Volume in drive D has no label.
       Volume Serial Number is 1A2B-3C4D
      {body}

           Total Files Listed:
      {total}
                     2 Dir(s)      9000000000 bytes free
      """
  }

  // `cmd /u` writes UTF-16 with no byte-order mark.
  var saved = List<u8>()
  for unit in "{text}\n".replace("\n", "\r\n").to_utf16() { saved.put_le16(unit) }
  expect_every_file(saved, folders)
}
