// What a check finds that isn't as it should be.
import fields { Fields }
import ./listing/listing { Listing }
import ./rules/check { Check }
import ./sizes

pub type Kind = missing | resized | stranger

pub data Finding { kind: Kind, path: Text, size: Int, what: Text }
pub Finding is Fields

pub fn findings(before: Check, after: Check, library: Listing) -> List<Finding> {
  missing = before.copies
    .filter((path, _) => not after.copies.has(path))
    .map((path, held) => Finding { kind: :missing, path, size: held.size, what: "Missing" })
  resized = after.copies.keys().filter_map(path => {
    size = after.copies[path].size
    expected = try (before.copies.get(path) else library.get(path))
    if size == expected.size { return none }
    Finding {
      kind: :resized,
      path,
      size,
      what: "Different size (expected {sizes.show_exactly(expected.size)})",
    }
  })

  (missing + resized + strangers_in(after.strangers)).sorted_by(it => (Int(it.kind), it.path[..]))
}

pub fn strangers_in(files: Listing) -> List<Finding> {
  files
    .map((path, version) => Finding { kind: :stranger, path, size: version.size, what: "Stranger" })
    .sorted_by(it => it.path[..])
}

pub fn summary(found: [Finding]) -> Text {
  missing = found.count(it => it.kind == :missing).with_commas()
  resized = found.count(it => it.kind == :resized).with_commas()
  strangers = found.count(it => it.kind == :stranger).with_noun("stranger", "strangers")
  "{missing} missing, {resized} of a different size, {strangers}"
}
