// Lines are drawn from the pieces that are easiest to take for a size.
import ./reading { read_listing }

table Word | text: Str {
  video    | "Intro.mp4"
  lesson   | "01"
  year     | "2024"
  section  | "1.5"
  grouped  | "1,250"
  unit     | "MB"
  letter   | "K"
  joined   | "4kB"
  size     | "700 MB"
  unclear  | "1,250 MB"
  huge     | "99 TB"
}

type Words = List<Word> where 1 <= it.size <= 3

fn name_from(words: [Word]) -> Text { words.map(word => word.text).join(" ") }

fn expect_file(text: Str, path: Str, size: Int) {
  found = read_listing(text)
  expect found.problems == []
  expect found.files.map((name, version) => "{name}={version.size}") == ["{path}={size}"]
}

test "no name confuses a listing from the page's commands" (size: sizes.ByteCount, words: Words) {
  name = name_from(words)
  expect_file("{size}\t1767225600.5000000000\t{name}", name, size)
  expect_file(" Directory of D:\\Docs\r\n01/05/2027  09:16 PM   {size} {name}", name, size)
}
