// Lays the library out as rows of blocks. Each is as wide as its size, and lies under its folder.
import ./library { root }
import ./plan { Plan }
import ./tally { Tally }

const deepest_row = 4

// Anything narrower than this percentage is merged with those of its neighbors that share its
// stick.
const min_width = 0.4

pub data Block {
  entry: Size,
  depth: Size,
  // These are percentages of the whole row.
  left: F64,
  width: F64,
  // A merged block stands for this many entries, of which `entry` is the first.
  count: Int = 1,
}

pub fn lay_out(plan: Plan, tally: Tally) -> List<Block> {
  if tally.chosen_bytes[root] == 0 { return [] }
  var blocks: List<Block> = [Block { entry: root, depth: 0, left: 0.0, width: 100.0 }], next = 0
  while next < blocks.size {
    block = blocks[next]
    if block.count == 1 and block.width >= min_width and block.depth < deepest_row {
      blocks.append(blocks_under(block, plan, tally))
    }

    next += 1
  }

  blocks
}

fn blocks_under(folder: Block, plan: Plan, tally: Tally) -> List<Block> {
  var row = List<Block>(), merged = Map<List<Size>, Block>()
  for entry in plan.outline.library.children[folder.entry] {
    if tally.chosen_bytes[entry] == 0 { continue }
    width = 100.0 * F64(tally.chosen_bytes[entry]) / F64(tally.chosen_bytes[root])
    block = Block { entry, depth: folder.depth + 1, left: 0.0, width }
    if width >= min_width {
      row.push(block)
    } else {
      edit group =
        merged.get_or_insert(plan.holders(entry), Block { ..block, width: 0.0, count: 0 })
      group.width += width
      group.count += 1
    }
  }

  row.append(merged.values())
  var left = folder.left
  for edit block in row {
    block.left = left
    left += block.width
  }

  row
}
