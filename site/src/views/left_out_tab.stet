// The chosen files that are on no stick, and the lines of the listing that couldn't be used.
import icons { Icon }
import ../lists
import ../rules/library { root }
import ../sizes
import ../state
import ../wording
import ./line_table { LineTable }
import ./unusable_lines { UnusableLines }

pub view LeftOutTab() {
  live lines = lists.left_out(state.plan)

  if @lines.is_empty() and state.unusable.is_empty() {
    <div class="empty">
      <Icon name={icons.circle_check}/><p>"Every chosen file has a stick."</p>
    </div>
  } else {
    <div class="stack">
      if not state.unusable.is_empty() { <UnusableLines/> }
      if not @lines.is_empty() {
        <p>
          <b>"{sizes.show(state.totals.left_out_bytes[root])} is on no stick."</b>
          " {wording.advice(state.plan)}"
        </p>
        <LineTable lines={@lines} title="Left out" has_actions={false}/>
      }
    </div>
  }
}
