// A made-up library, so that the page has something to show on a first visit.
import ./listing/listing { Listing, Version }
import ./listing/reading { read_listing }
import ./project { Project, Setup }
import ./rules/marks { Marks, usual_index }
import ./rules/stick { Stick }

const megabyte = 1_000_000

pub fn first_visit() -> Project {
  sticks: List<Stick> = [
    Stick { id: 0, name: "Kingston", capacity: 15_500 * megabyte, format: :fat32 },
    Stick { id: 1, name: "SanDisk", capacity: 7700 * megabyte, format: :fat32 },
    Stick { id: 2, name: "Yoel’s", capacity: 3800 * megabyte, format: :fat32 },
    Stick { id: 3, name: "Keyring", capacity: 1900 * megabyte, format: :fat32 },
  ]
  marks = Marks {
    whole: Set.of([
      "Courses/Python from scratch",
      "Manuals/MDN",
      "Manuals/PostgreSQL",
      "Manuals/Python",
    ]),
    indexes: Map.of(
      [("", usual_index), ("Courses", "index.html, thumbnails")],
      pair => (Text(pair.0), Text(pair.1)),
    ),
  }

  Project {
    ..Project.empty(),
    setup: Setup { sticks, marks, is_example: true },
    listing: Frozen.of(this_month()),
  }
}

const single_files = """
  184 kB index.html
  3 kB LÉEME.txt
  96 kB Courses/index.html
  4.7 GB Installers/debian-DVD-1.iso
  210 MB Installers/arduino-ide.zip
  360 MB Installers/postgresql-setup.exe
  1.9 GB Kiwix/es.stackoverflow.zim
  1.1 GB Kiwix/unix.stackexchange.zim
  410 MB Kiwix/wikilibros.zim
  """

pub fn this_month() -> Listing {
  var files = read_listing(single_files).files
  add_series(edit files, "Books/Algorithms/volume-#.pdf", 9, 420)
  add_series(edit files, "Books/Electronics/scan-#.djvu", 14, 860)
  add_series(edit files, "Books/Old magazines/issue-#.pdf", 12, 390)
  add_series(edit files, "Courses/thumbnails/#.jpg", 24, 38)
  add_series(edit files, "Courses/Android/Basics/lesson-#.mp4", 14, 2100)
  add_series(edit files, "Courses/Android/Compose/lesson-#.mp4", 10, 1500)
  add_series(edit files, "Courses/Databases/lesson-#.mp4", 16, 2300)
  add_series(edit files, "Courses/Linux/Servers/lesson-#.mp4", 11, 1700)
  add_series(edit files, "Courses/Linux/Shell/lesson-#.mp4", 9, 1200)
  add_series(edit files, "Courses/Networks/Routing/lesson-#.mp4", 15, 2500)
  add_series(edit files, "Courses/Networks/Wireless/lesson-#.mp4", 10, 1600)
  add_series(edit files, "Courses/Python from scratch/Part 1/lesson-#.mp4", 12, 1800)
  add_series(edit files, "Courses/Python from scratch/Part 2/lesson-#.mp4", 10, 1600)
  add_series(edit files, "Courses/Web/lesson-#.mp4", 18, 2700)
  add_series(edit files, "Manuals/MDN/section-#.html", 30, 900)
  add_series(edit files, "Manuals/PostgreSQL/chapter-#.html", 20, 260)
  add_series(edit files, "Manuals/Python/chapter-#.html", 18, 310)
  files
}

pub fn next_month() -> Listing {
  var files = this_month().filter((path, _) => not path.starts_with("Books/Old magazines/"))
  files["Kiwix/wikilibros.zim"] = Version { size: 440 * megabyte }
  add_series(edit files, "Books/Compilers/volume-#.pdf", 3, 150)
  add_series(edit files, "Courses/Databases/workshop-#.mp4", 2, 280)
  add_series(edit files, "Courses/Git/lesson-#.mp4", 6, 640)
  files
}

pub fn is_either_month(files: Listing) -> Bool { files == this_month() or files == next_month() }

// Adds numbered files of uneven sizes, which come to about this many megabytes.
fn add_series(edit files: Listing, pattern: Str, count: Int, megabytes: Int) {
  for number in 1..=count {
    percent = 70 + number * 37 % 61
    size = megabytes * megabyte / count * percent / 100
    files[pattern.replace("#", number.zero_pad(2))] = Version { size }
  }
}
