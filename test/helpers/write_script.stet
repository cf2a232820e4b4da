// Reads a stick's listing, an empty line and the library's listing, and prints the Linux script.
import io
import ../../site/src/listing/reading { read_listing }
import ../../site/src/rules/changes { Changes }
import ../../site/src/scripts { script }

fn main() {
  input = io.read_stdin().utf8_lossy()
  (now, wanted) = input.cut_text("\n\n")
  changes = Changes.between(read_listing(now).files, read_listing(wanted else "").files)
  Console.print(script(:posix, changes))
}
