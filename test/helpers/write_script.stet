// Reads the listings of what a stick holds, what it's to hold and the library, and then the first
// two for any other sticks, with empty lines between them. Prints the first stick's Linux script.
// Arguments give that stick's name, and a listing of its strangers.
import io
import ../../site/src/listing/reading { read_listing }
import ../../site/src/rules/changes { Changes }
import ../../site/src/rules/stick { Stick }
import ../../site/src/scripts { script }

fn main() {
  input = io.read_stdin().utf8_lossy()
  var listings = input.split_text("\n\n").list().map(text => read_listing(text).files)
  library = listings.remove(2)
  name: Text = copy Str(Env.args().first() else "A")
  var sticks =
    List.filled_by(listings.size / 2, id => Stick { id, name, capacity: 1, format: :exact })
  if Env.args().get(1) is some(listing) {
    sticks[0] = sticks[0].with_strangers(read_listing(listing).files)
  }

  record = Map.of(sticks, stick => (stick.id, listings[2 * stick.id]))
  to_do = sticks.map(stick => Changes.between(record[stick.id], listings[2 * stick.id + 1]))
  Console.print(script(:posix, 0, sticks, to_do, library, record))
}
