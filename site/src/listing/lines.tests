// Lines are drawn from the pieces that are easiest to take for a size, or for a part of `dir /s`.
import ./reading { read_listing }

table Word | text: Str {
  video    | "Intro.mp4"
  lesson   | "01"
  year     | "2024"
  section  | "1.5"
  grouped  | "1,250"
  unit     | "MB"
  letter   | "K"
  joined   | "4kB"
  size     | "700 MB"
  unclear  | "1,250 MB"
  huge     | "99 TB"
  english  | "Directory of"
  spanish  | "Directorio de"
  volume   | "Volume"
}

type Words = List<Word> where 1 <= it.size <= 3

fn name_from(words: [Word]) -> Text { words.map(word => word.text).join(" ") }

fn expect_file(text: Str, path: Str, size: Int) {
  found = read_listing(text)
  expect found.problems == []
  expect found.files.map((name, version) => "{name}={version.size}") == ["{path}={size}"]
}

test "no name confuses a listing from the page's commands" (size: sizes.ByteCount, words: Words) {
  name = name_from(words)
  expect_file("{size}\t1767225600.5000000000\t{name}", name, size)
  expect_file(" Directory of D:\\Docs\r\n01/05/2027  09:16 PM   {size} {name}", name, size)
}

// A line gives the size that was written in it, or else is reported and gives nothing.
fn expect_size_or_report(line: Str, path: Str, size: Str) {
  if sizes.parse(size) is some(bytes) {
    expect_file(line, path, bytes)
  } else {
    expect_report(line)
  }
}

fn expect_report(line: Str) {
  found = read_listing(line)
  expect found.files.keys() == []
  expect found.problems.size == 1
}

test "a size is read as it was written or not at all" (whole: u16, words: Words) {
  name = name_from(words)
  for decimals in ["", ".5", ",25", ",250", ".250", ",250,000", ",250.5", "."] {
    for unit in [" B", " bytes", " KB", " MB", "MB", " GiB", " TB", "K", "G"] {
      size = "{whole}{decimals}{unit}"
      for gap in [" ", "\t", "\t2027-01-08\t"] {
        expect_size_or_report("{size}{gap}{name}", name, size)
      }

      for gap in [" ", "\t"] {
        expect_size_or_report("a/{name}{gap}{size}", "a/{name}", size)
      }
    }
  }
}

test "a bare number and a last size need a tab to tell them apart" (whole: u16, words: Words) {
  for number in ["{whole}", "0{whole}", "{whole}.", "{whole}.5", "{whole},250"] {
    name = "{number} a/{name_from(words)}"
    for size in [
      "700 MB", "700MB", "700  MB", "1,5 GiB", "2G", "2 G", "9 bytes", "1,250 MB", "99 TB",
    ] {
      expect_report("{name} {size}")
      expect_size_or_report("{name}\t{size}", name, size)
      expect_size_or_report("{size}\t{name}", name, size)
    }
  }
}

test "no name at the start of a line changes how the others are read" (words: Words) {
  name = "{name_from(words)} x"
  expect read_listing("1 a\n{name}\t3 MB\nb 2 MB").files.keys() == ["a", name, "b"]
}

test "any run of spaces and tabs can stand between a path and its size" (
  words: Words,
  gap: List<Bool>,
) {
  name = "a/{name_from(words)}"
  blanks = gap.map(is_tab => if is_tab { "\t" } else { " " }).join("")
  expect_file("{name}{each(" ", "\t")}{blanks}7 MB", name, 7_000_000)
}

test "a size in pieces is never taken for its first piece, and the advice mends it" (
  amount: u32,
  words: Words,
) {
  name = "a/{name_from(words)} x"
  number = 1000 + Int(amount) % 9_000_000
  spaced = number.with_commas().replace(",", each(" ", "  "))
  for unit in ["", " B", " kB", " MB"] {
    expect_report("{spaced}{unit} {name}")
    expect_size_or_report("{number}{unit} {name}", name, "{number}{unit}")
  }

  for unit in ["B", "bytes", "kB", "MB", " MB ", "mb", "GiB", "K"] {
    for gap in ["\t", "\t\t", "\t2027-01-08\t"] {
      expect_report("{number}\t{unit}{gap}{name}")
      expect_size_or_report("{number} {unit}{gap}{name}", name, "{number} {unit}")
    }
  }
}

test "a number that starts a name is only doubted if it could be a size's thousands" (size: u16) {
  for start in ["7", "25", "250", "2024", "250.pdf", "25a"] {
    name = "{start} x"
    expect_file("{size}\t{name}", name, size)
    if size < 1000 and start == "250" {
      expect_report("{size} {name}")
    } else {
      expect_file("{size} {name}", name, size)
    }
  }
}
