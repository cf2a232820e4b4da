// Reads a saved listing as the page does. Prints each file's path, and "reported" for each bad
// line.
import io
import ../../site/src/listing/reading { decode, read_listing }

fn main() {
  found = read_listing(decode(io.read_stdin()) else panic("the whole listing was refused"))
  for path, _ in found.files { Console.print("./{path}") }
  for _ in found.problems { Console.print("reported") }
}
