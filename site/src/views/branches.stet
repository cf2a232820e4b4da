// The folder outline, with each branch in the color of its stick.
import icons { Icon }
import extra/tree_view
import extra/viewers/trees
import ../listing/listing { folder_of }
import ../rules/library { Entry, root }
import ../sizes
import ../state

// A row's id is its path after a slash, since the library's own path is empty.
live items =
  trees.from_records(state.tree.entries, entry => item_for(entry), entry => parent_id(entry))

fn item_for(entry: Entry) -> trees.Item {
  trees.Item { id: "/{entry.path}", label: entry.name(), starts_open: entry.depth == 0 }
}

fn parent_id(entry: Entry) -> Text? {
  if entry.depth == 0 { none } else { "/{folder_of(entry.path)}" }
}

// Until someone starts on the outline, the folders that are cut are open.
var opened: List<Text>? = none
live cut_folders = state.plan.outline.positions_where(at => at == root or state.plan.is_cut(at))
live open_ids = @opened else @cut_folders.map(at => "/{state.tree.entries[at].path}")

// Stops the open folders from following the plan, so that a mark doesn't close one that's in use.
pub fn keep_open() { @opened = @open_ids }

pub view Branches(selected: Str, on.select: Text) {
  live tree = tree_view.tree(
    @items,
    selected: "/{selected}",
    open: @open_ids,
    selects_branches: true,
    on.open: @opened = value,
    on.select: on.select(value[1..]),
  )

  <tree_view.Rows tree={@tree} label="Folders" class="branches panel">
    view row(it) {
      <tree_view.TreeRow tree={@tree} row={it}>
        if state.tree.find(it.id[1..]) is some(at) { <Branch at={at}/> }
      </tree_view.TreeRow>
    }
  </tree_view.Rows>
}

view Branch(at: Size) {
  outline = state.plan.outline
  entry = outline.library.entries.get(at) else return
  shares = state.totals.shares(state.plan, at)

  <span
    class="branch color-{shares.first()?.color() else -1}"
    class.together={shares.size == 1}
    class.skipped={not outline.is_chosen(at)}
    data-path={entry.path}
  >
    <Icon
      name={
        if entry.is_file() {
          icons.file
        } else if state.plan.is_cut(at) {
          icons.scissors
        } else {
          icons.folder
        }
      }
    />
    <span class="name">{entry.name()}</span>
    // On a file, these two marks are lost.
    if outline.is_marked_whole(at) and not entry.is_file() {
      <span class="mark"><Icon name={icons.lock}/>"whole"</span>
    }
    if outline.has_index(at) and not entry.is_file() {
      <span class="mark"><Icon name={icons.bookmark}/>"indexed"</span>
    }
    if outline.is_index(at) {
      <span class="mark"><Icon name={icons.repeat}/>"index"</span>
    }
    <span class="places">
      for share in shares key share.stick?.id else -1 {
        <span class="place color-{share.color()}">{share.name()}</span>
      }
    </span>
    <span class="size">
      if outline.is_chosen(at) { {sizes.show(state.totals.chosen_bytes[at])} } else { "skipped" }
    </span>
  </span>
}
