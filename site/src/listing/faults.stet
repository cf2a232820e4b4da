// What can be wrong with a line of a listing.
import json { Json }
import ../sizes

pub type Fault =
  | unreadable
  | unclear_size
  | impossible_size
  | two_sizes
  | unsafe_path
  | unusable_name
  | repeated
  | unaccounted(folder: Text, bytes: Int)
  | spaced_number
  | lone_unit
  | grand_total

pub Fault is Json

// `text` is the line just as it was written.
pub data Problem { key line_number: Size, fault: Fault, text: Text = "" }
pub Problem is Json

// This follows the words "Line 7".
pub fn Fault.explanation(self, commands_are: Str = "above") -> Text {
  match self {
    :unreadable => "needs a size and a path"
    :unclear_size => "has a size whose comma or point is unclear. Write thousands without one, as in 1250 MB, or give just two decimals, as in 1.25 GB"
    :impossible_size => "has a size that's over 10 TB, or isn't a whole number of bytes"
    :two_sizes => "starts with a number and ends with a size, so either could be its size. A tab between the size and the path settles it"
    :spaced_number => "starts with two numbers that could be one. Write a size without spaces, as in 1250 MB, or put a tab between the size and the path"
    :lone_unit => "has a unit in a column of its own. Put a space between the number and its unit, as in 700 MB, and not a tab"
    :grand_total =>
      "looks like the total that ends du -c. Remove it, or write ./total if it's a file"
    :unsafe_path => "has a path with “..” or a control character"
    :unusable_name => "has a name that a stick can't store, with a backslash, a tab, a line break or an unreadable letter. Rename that file or folder"
    :repeated => "repeats a path with another size or date"
    :unaccounted(folder, bytes) => {
      name = if folder == "" { "the library's own folder" } else { "“{folder}”" }
      "leaves {sizes.show(bytes)} of {name} unaccounted for. To list every file, use one of the commands {commands_are}"
    }
  }
}
