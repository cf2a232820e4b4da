// Reads the listings of what a stick holds, what it's to hold and the library, with empty lines
// between them, and prints the Linux script.
import io
import ../../site/src/listing/reading { read_listing }
import ../../site/src/rules/changes { Changes }
import ../../site/src/scripts { script }

fn main() {
  input = io.read_stdin().utf8_lossy()
  listings = input.split_text("\n\n").list().map(text => read_listing(text).files)
  [held, wanted, library, ..] = listings else { panic("there have to be three listings") }
  Console.print(script(:posix, Changes.between(held, wanted), library, held))
}
