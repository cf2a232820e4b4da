// What can be wrong with a line of a listing. Each explanation follows the words "Line 7".

pub table Fault | explanation: Str {
  unreadable | "needs a size and a path"
  unclear_size | "has a size whose comma or point is unclear. Write thousands without one, as in 1250 MB, or give just two decimals, as in 1.25 GB"
  impossible_size | "has a size that's over 10 TB, or isn't a whole number of bytes"
  two_sizes | "starts with a number and ends with a size, so either could be its size. A tab between the size and the path settles it"
  unsafe_path | "has a path with “..” or a control character"
  repeated | "repeats a path with another size or date"
}
