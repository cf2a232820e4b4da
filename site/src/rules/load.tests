import ./fixtures { files_on, marked, position, sticks }
import ./stick { Format }

fn formatted(outline: Frozen<Outline>, format: Format, capacity: Int) -> Load {
  Load(outline, Stick { id: 0, name: "A", capacity, format })
}

test "a piece brings the index of every folder above it, and that counts once" {
  outline = marked("1 index, 2 a/index, 4 a/x, 8 a/y, 1 a/z", indexed: ["", "a"])
  var load = Load(outline, sticks([15])[0])
  expect load.add(position(outline, "a/x"))
  expect files_on(load) == "a/index a/x index" and load.used == 7
  expect load.add(position(outline, "a/y"))
  expect load.room() == 0
  expect not load.add(position(outline, "a/z"))
}

test "one file of a whole folder brings the rest, or stays off" {
  outline = marked("4 a/x, 8 a/b/y, 9 a/old", whole: ["a"], skipped: ["a/old"])
  var small = Load(outline, sticks([11])[0]), large = Load(outline, sticks([12])[0])
  expect not small.add(position(outline, "a/x"))
  expect large.add(position(outline, "a/x"))
  expect files_on(small) == "" and files_on(large) == "a/b/y a/x"
}

test "files and folders take up whole blocks" {
  outline = marked("1 a/x, 4097 a/y", whole: [""])
  (format, gigabytes, used) = each(
    (Format.fat32, 8, 5 * 4096),
    (Format.fat32, 16, 4 * 8192),
    (Format.fat32, 32, 4 * 16_384),
    (Format.exfat, 32, 4 * 32_768),
    (Format.exfat, 64, 4 * 131_072),
    (Format.ntfs, 64, 5 * 4096 + 4 * 1024),
  )
  var load = formatted(outline, format, gigabytes * 1_000_000_000)
  expect load.add(0)
  expect load.used == used
}

test "a folder with many names, or long ones, takes a second block" {
  (count, length, blocks) = each((42, 12, 1), (43, 12, 2), (31, 13, 1), (32, 13, 2))
  names = List.filled_by(count, number => "0\t{number.zero_pad(length)}")
  var load = formatted(marked(names.join(", "), whole: [""]), :fat32, 1 << 30)
  expect load.add(0)
  expect load.used == blocks * 4096
}

test "FAT32 takes no file of 4 GiB, and no name with a colon" {
  outline = marked("4294967295 under, 4 GiB over, 1 a:b")
  var fat32 = formatted(outline, :fat32, 1 << 35), exfat = formatted(outline, :exfat, 1 << 35)
  expect fat32.add(position(outline, "under"))
  expect not fat32.add(position(outline, each("over", "a:b")))
  expect exfat.add(position(outline, "over"))
}
