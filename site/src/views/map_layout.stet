// Lays out the size map as rows of tiles. Each is as wide as its size, and lies under its folder.
import ../rules/library { root }
import ../rules/plan { Plan }
import ../rules/tally { Tally }

const deepest_row = 4

// Anything narrower than this percentage is merged with those of its neighbors that share its
// stick.
const min_width = 0.4

pub data Tile {
  entry: Size,
  depth: Size,
  // These are percentages of the whole row.
  left: F64,
  width: F64,
  // A merged tile stands for this many entries, of which `entry` is the first.
  count: Int = 1,
}

pub fn lay_out(plan: Plan, tally: Tally) -> List<Tile> {
  if tally.chosen_bytes[root] == 0 { return [] }
  var tiles: List<Tile> = [Tile { entry: root, depth: 0, left: 0.0, width: 100.0 }], next = 0
  while next < tiles.size {
    tile = tiles[next]
    if tile.count == 1 and tile.width >= min_width and tile.depth < deepest_row {
      tiles.append(tiles_under(tile, plan, tally))
    }

    next += 1
  }

  tiles
}

fn tiles_under(folder: Tile, plan: Plan, tally: Tally) -> List<Tile> {
  var row = List<Tile>(), merged = Map<List<Size>, Tile>()
  for entry in plan.outline.library.children[folder.entry] {
    if tally.chosen_bytes[entry] == 0 { continue }
    width = 100.0 * F64(tally.chosen_bytes[entry]) / F64(tally.chosen_bytes[root])
    tile = Tile { entry, depth: folder.depth + 1, left: 0.0, width }
    if width >= min_width {
      row.push(tile)
    } else {
      edit group = merged.get_or_insert(plan.holders(entry), Tile { ..tile, width: 0.0, count: 0 })
      group.width += width
      group.count += 1
    }
  }

  row.append(merged.values())
  var left = folder.left
  for edit tile in row {
    tile.left = left
    left += tile.width
  }

  row
}
