// Generates small libraries with marks and sticks. Few names are used, so that they often overlap.
import ../listing/listing { Listing, Version }
import ../rules/fixtures { sticks }
import ../rules/job { Job }
import ../rules/library { Library }
import ../rules/marks { Marks }
import ../rules/outline { Outline }

pub const folders: List<Text> = ["", "a", "b", "c", "a/p", "a/q", "b/p", "a/p/r", "a/index_files"]
const names: List<Text> = ["index", "x", "y", "z"]

pub data Scene {
  // Each file has a folder, a name and a size.
  files: List<(u8, u8, u8)>,
  // Each mark has a folder and a kind.
  marks: List<(u8, u8)>,
  capacities: (u8, u8, u8),
}

fn pick(choices: [Text], number: u8) -> Text { choices[Int(number) % choices.size] }

pub fn prefix(folder: Str) -> Text {
  if folder == "" { "" } else { "{folder}/" }
}

pub fn Scene.listing(self) -> Listing {
  var listing: Listing = Map()
  for (folder, name, size) in @files {
    listing["{prefix(pick(folders, folder))}{pick(names, name)}"] = Version { size: size % 13 }
  }

  listing
}

pub fn Scene.job(self) -> Job {
  var marks = Marks {}
  for (number, kind) in @marks[..min(@marks.size, 5)] {
    folder = pick(folders, number)
    match kind % 5 {
      1 | 2 => marks.set_whole(folder, true)
      4 if folder != "" => marks.set_chosen(folder, false)
      else => marks.set_index(folder, "index*")
    }
  }

  (first, second, third) = @capacities
  outline = Outline(Frozen.of(Library(@listing())), marks)
  Job(Frozen.of(outline), sticks([first, second, third].map(number => 8 + Int(number) % 29)))
}
