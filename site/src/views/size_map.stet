// A picture of the plan. The colors start where the cutting stops.
import icons { Icon }
import ../sizes
import ../state
import ./map_layout { Tile, lay_out }

// A tile that's narrower than this percentage has no room for its name.
const min_named_width = 3.5

pub view SizeMap(selected: Size, on.select: Text) {
  live layout = lay_out(state.plan, state.totals)
  live row_count = (@layout.last()?.depth else 0) + 1

  <figure>
    <div class="map" style.height="{F64(@row_count) * 1.75}rem">
      for tile in @layout key tile.entry {
        <TileButton tile={tile} is_selected={tile.entry == selected} on.select={on.select(value)}/>
      }
    </div>
    <figcaption>
      "Width is size, and each row is a folder deeper. Scissors mark a folder that's cut. Pick any branch to mark it."
    </figcaption>
  </figure>
}

// The keys reach everything through the outline, so they don't stop at each tile.
view TileButton(tile: Tile, is_selected: Bool, on.select: Text) {
  entry = state.tree.entries.get(tile.entry) else return
  shares = state.totals.shares(state.plan, tile.entry)
  what = if tile.count > 1 {
    "{tile.count} small items"
  } else {
    "{entry.name()}, {sizes.show(state.totals.chosen_bytes[tile.entry])}"
  }

  description = "{what}: {shares.map(share => share.name()).join(", ")}"

  <button
    class="plain tile"
    class.mixed={shares.size > 1}
    class.selected={is_selected}
    tabindex="-1"
    aria-label={description}
    data-tip={description}
    style.left="{tile.left}%"
    style.width="{tile.width}%"
    style.top="{F64(tile.depth) * 1.75}rem"
    on.click={on.select(entry.path)}
  >
    <span class="paint">
      for share in shares key share.stick?.id else -1 {
        <span class="color-{share.color()}" style.flex-grow="{share.bytes}"></span>
      }
    </span>
    if tile.width >= min_named_width {
      <span class="words">
        if tile.count == 1 and state.plan.is_cut(tile.entry) { <Icon name={icons.scissors}/> " " }
        if tile.count > 1 { {what} } else { {entry.name()} }
      </span>
    }
  </button>
}
