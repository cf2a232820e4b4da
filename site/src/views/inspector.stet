// Says where the selected folder or file goes, and has the boxes that mark it.
import ../rules/library { root }
import ../rules/marks { Marks, usual_index }
import ../sizes
import ../state
import ../wording

const matches_named = 8

pub view Inspector(at: Size) {
  outline = state.plan.outline
  entry = outline.library.entries.get(at) else return

  <aside class="inspector panel" aria-label="Selection">
    <hgroup>
      <h2>{entry.name()}</h2>
      <p>
        "{state.totals.chosen_files[at].with_noun("file", "files")} chosen · {sizes.show(state.totals.chosen_bytes[at])}"
      </p>
    </hgroup>
    if not outline.is_chosen(entry.parent) {
      <p class="muted">"This is inside a folder that's skipped."</p>
    } else {
      if at != root {
        <label>
          <input
            type="checkbox"
            checked={outline.is_chosen(at)}
            on.change={mark(marks => marks.set_chosen(entry.path, checked))}
          />
          "Carry it on the sticks"
        </label>
      }
      if outline.is_chosen(at) and not entry.is_file() {
        <FolderMarks key={entry.path} at={at} path={entry.path}/>
      }
    }
    <Whereabouts at={at}/>
  </aside>
}

fn mark(change: fn(edit Marks)) { state.change(project => change(edit project.setup.marks)) }

view FolderMarks(at: Size, path: Str) {
  live patterns: Text? = state.setup.marks.indexes.get(path)

  <label>
    <input
      type="checkbox"
      checked={state.setup.marks.whole.has(path)}
      on.change={mark(marks => marks.set_whole(path, checked))}
    />
    "Keep it whole"
  </label>
  <label>
    <input
      type="checkbox"
      checked={@patterns is not none}
      on.change={mark(marks => marks.set_index(path, if checked { usual_index } else { none }))}
    />
    "Send its index with every piece"
  </label>
  if @patterns is some(patterns) {
    <label class="patterns">
      <input
        aria-label="Index names"
        spellcheck="false"
        value={patterns}
        on.change={mark(marks => marks.set_index(path, value))}
      />
      <small><b>{index_summary(at)}</b> " Put commas between names. A * matches anything."</small>
    </label>
  }
}

fn index_summary(folder: Size) -> Text {
  outline = state.plan.outline
  found =
    outline.library.children[folder].filter(at => outline.is_index(at) and outline.is_chosen(at))
  if found.is_empty() { return "Nothing directly in this folder matches." }
  size = sizes.show(found.sum(at => state.totals.chosen_bytes[at]))
  if found.size > matches_named { return "Matches {found.size} names ({size})." }
  "Matches {found.map(at => outline.library.entries[at].name()).join(", ")} ({size})."
}

view Whereabouts(at: Size) {
  outline = state.plan.outline

  <ul class="shares">
    for share in state.totals.shares(state.plan, at) key share.stick?.id else -1 {
      <li>
        <span class="place color-{share.color()}">{share.name()}</span> " {sizes.show(share.bytes)}"
      </li>
    }
  </ul>
  if state.plan.left_out.get(at) is some(reason) {
    <p class="alert warning">{wording.why_left_out(state.plan, at, reason)}</p>
  } else if outline.roles[at] == :bound {
    <p class="muted">
      "It goes wherever any of “{outline.library.entries[outline.anchor(at)].name()}” does."
    </p>
  }
}
