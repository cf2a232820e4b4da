import ../planning/planner { make_plan }
import ../rules/fixtures { marked, sticks }
import ../rules/job { Job }

fn drawn(text: Str) -> List<Text> {
  plan = make_plan(Job(marked(text, skipped: ["old"]), sticks([5000])))
  lay_out(plan, Tally(plan)).map(tile => {
    name = plan.outline.library.entries[tile.entry].name()
    "{name}×{tile.count} {tile.left.to_fixed(1)}+{tile.width.to_fixed(1)}"
  })
}

test "tiles lie under their folders, and slivers are merged" {
  expect drawn("250 a/x, 3 b/p, 2 b/q, 745 b/y, 999 old") == [
    "Library×1 0.0+100.0",
    "a×1 0.0+25.0",
    "b×1 25.0+75.0",
    "x×1 0.0+25.0",
    "y×1 25.0+74.5",
    "p×2 99.5+0.5",
  ]
}

expect drawn("0 empty") == []
