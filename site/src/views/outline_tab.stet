// The first tab, where the plan is seen and folders are marked.
import ../rules/library { root }
import ../state
import ./branches { Branches, keep_open }
import ./inspector { Inspector }
import ./size_map { SizeMap }

var chosen_path = ""

// A new listing may not have what was selected.
live selected: Size = state.tree.find(@chosen_path) else root

pub fn select(path: Str) {
  keep_open()
  @chosen_path = path
}

pub view OutlineTab() {
  <SizeMap selected={@selected} on.select={select(value)}/>
  <div class="beside">
    <Branches selected={state.tree.entries[@selected].path} on.select={select(value)}/>
    <Inspector at={@selected}/>
  </div>
}
