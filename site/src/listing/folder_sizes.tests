// Listings of a small tree are drawn, and compared with a slow reading of the rule.
import ./reading { read_listing }

table Place | path: Str  | parent: Place? | is_folder: Bool {
  top       | ""         | none           | true
  a         | "/a"       | :top           | true
  ab        | "/ab"      | :top           | true
  b         | "/a/b"     | :a             | true
  c         | "/a/b/c"   | :b             | true
  w         | "/w"       | :top           | false
  x         | "/a/x"     | :a             | false
  y         | "/ab/y"    | :ab            | false
  z         | "/a/b/c/z" | :c             | false
}

// Sizes go in steps of 250 kB, so that they often fall on or near both limits.
type Steps = Int where 0 <= it <= 100
data Row { place: Place, steps: Steps, has_slash: Bool }

fn Row.size(self) -> Int { @steps * 250_000 }

fn Row.slash(self) -> Str {
  if @has_slash and @place.is_folder { "/" } else { "" }
}

fn listed_inside(folder: Place, rows: [Row]) -> Int {
  Place.all
    .filter(place => place.parent == folder)
    .sum(
      child => rows.first_where(row => row.place == child)?.size() else listed_inside(child, rows)
    )
}

fn is_short(row: Row, rows: [Row]) -> Bool {
  is_folder = row.place == :top
    or row.slash() != ""
    or rows.any(other => other.place.path.starts_with("{row.place.path}/"))
  missing = row.size() - listed_inside(row.place, rows)
  is_folder and missing * 10 > row.size() and missing > 1_000_000
}

test "just the folders that are well over their contents are reported" (drawn: List<Row>) {
  rows = Map.of(drawn, row => (row.place, row)).values()
  for top in [".", "/srv/docs", "D:"] {
    // The empty file shows where the library's own folder is.
    lines = rows.map(row => "{row.size()}\t{top}{row.place.path}{row.slash()}") + ["0\t{top}/empty"]
    problems = read_listing(lines.join("\n")).problems
    expect problems.map(problem => rows[problem.line_number - 1])
      == rows.filter(row => is_short(row, rows))
  }
}
