// The form for adding a stick, or changing one.
import unicode
import widgets/dialog { Dialog }
import ../rules/stick { Format, Stick }
import ../sizes { ByteCount }
import ../state

// With no `edited`, the form is for a new stick.
pub view StickDialog(edited: Size?, on.close) {
  var was_removed = false
  live existing: Stick? = state.setup.sticks.first_where(it => it.id == edited and not @was_removed)
  live id: Size = @existing?.id else state.setup.unused_id()

  // If another tab removes the stick, its id may go to a different one.
  task notice_removal {
    run while @existing is none

    @was_removed = true
  }

  var name: Text = @existing?.name else "Stick {@id + 1}"
  var typed_capacity = @existing.map(it => sizes.show_exactly(it.capacity)) else ""
  var typed_label = @existing?.label.map(size => sizes.show_exactly(size)) else ""
  var format: Format = @existing?.format else :fat32
  var was_wiped = false
  var was_submitted = false

  live is_away = @existing?.is_away else false
  live capacity: ByteCount? = sizes.parse_capacity(@typed_capacity)
  live label: ByteCount? = sizes.parse_capacity(@typed_label)
  live problem = problem_with(@id, @name, @capacity, @typed_label)

  fn save() {
    @was_submitted = true
    if @problem is none and @capacity is some(capacity) {
      saved = Stick {
        id: @id,
        name: @name.trim(),
        capacity,
        format: @format,
        label: @label,
        is_away: @is_away,
      }

      forgets = @was_wiped
      state.change(project => {
        project.save_stick(saved)
        if forgets { project.wipe(saved.id) }
      })

      on.close()
    }
  }

  fn remove() {
    removed = @id
    state.change(project => project.remove_stick(removed))
    on.close()
  }

  <Dialog aria-label="Stick" on.close={on.close()}>
    <form on.submit={save()}>
      <h2>
        if @existing is none { "Add a stick" } else { "Edit this stick" }
      </h2>
      <label>"Name" <input value={edit @name} maxlength="40"/></label>
      <label>
        "Capacity"
        <input aria-label="Capacity" value={edit @typed_capacity} placeholder="7.7 GB" autofocus/>
        <small>
          if @capacity is some(bytes) { <b>"That's {bytes.with_commas()} bytes."</b> " " }
          "Give the room there is for the library, which is less than the label says. If Windows shows “7.2 GB”, type 7.2 GiB."
        </small>
      </label>
      <label>
        "Size on the label"
        <input aria-label="Size on the label" value={edit @typed_label} placeholder="8 GB"/>
        <small>
          if @label is some(bytes) {
            <b>"That's {bytes.with_commas()} bytes."</b>
            " It picks the size of the stick's blocks."
          } else {
            <b class="warning">"Without this, the page can undercount the room that files take."</b>
            " A larger FAT32 or exFAT stick has larger blocks, and the capacity is all there is to go by."
          }
        </small>
      </label>
      <label>
        "Format"
        <select aria-label="Format" value={edit @format}>
          for choice in Format.all { <option value={choice.name}>{choice.label}</option> }
        </select>
        <small>{@format.summary}</small>
      </label>
      if state.record.has(@id) and not @is_away {
        <label>
          <input type="checkbox" checked={edit @was_wiped}/>
          "It has been wiped since it was last copied"
        </label>
      }
      if @was_submitted and @problem is some(problem) {
        <p class="alert danger" role="alert">{problem}</p>
      }
      <footer>
        if @existing is not none {
          <button type="button" class="ghost danger" on.click={remove()}>"Remove"</button>
        }
        <button type="button" on.click={on.close()}>"Cancel"</button>
        <button class="primary">"Save"</button>
      </footer>
    </form>
  </Dialog>
}

fn problem_with(id: Size, name: Str, capacity: ByteCount?, typed_label: Str) -> Text? {
  if name.is_blank() { return "Give the stick a name." }
  if state.setup.sticks.any(
    other => other.id != id and unicode.equals_no_case(other.name, name.trim())
  ) {
    return "Another stick has that name."
  }

  room = capacity else return "Enter a capacity such as 7.7 GB or 950 MB."
  if typed_label.is_blank() { return none }
  label = sizes.parse_capacity(typed_label)
    else return "Enter a size on the label such as 32 GB, or leave it blank."
  if label < room { "The size on the label can't be under the capacity." } else { none }
}
