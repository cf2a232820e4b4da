// Takes a new listing, and says what it found in it before anything changes.
import widgets/toasts
import ../listing/listing { Listing, total_size }
import ../listing/reading { Reading }
import ../rules/changes { Changes }
import ../sizes
import ../state
import ./listing_form { ListingForm }
import ./lost_marks { MarkList }

// `tr` turns a line break in a name into a tab, for which that file is then reported.
const find_command: Str = embed "../scripts/list.sh"

const dir_command = `cmd /u /c "dir /s /a /-c > ..\listing.txt"`

pub view ListingDialog(on.close) {
  fn use_it(reading: Reading) {
    was_example = state.setup.is_example
    state.change(project => project.use_listing(reading.files, reading.problems))
    if was_example {
      toasts.show("The sticks are still the example's. Click each one to make it yours.")
    }

    on.close()
  }

  <ListingForm
    label="New listing"
    find_command={find_command}
    dir_command={dir_command}
    on.close={on.close()}
  >
    <hgroup>
      <h2>"Paste a listing"</h2>
      <p>
        "Give each file a line, with its size and then its path. Or run one of these in the library's folder, and open the listing.txt that it leaves beside that folder."
      </p>
    </hgroup>
    if not state.setup.is_example and not state.is_up_to_date {
      <p class="alert reminder">
        "Your current lists aren't marked as copied. If you did carry them out, mark that first, or those files will be copied again."
      </p>
    }
    view preview(found) {
      if found is some(reading) and not reading.files.is_empty() {
        <Preview files={reading.files}/>
      }
    }
    view accept(found) {
      reading = found else Reading {}
      <button class="primary" disabled={reading.files.is_empty()} on.click={use_it(reading)}>
        if reading.problems.is_empty() { "Use this listing" } else { "Use the other lines" }
      </button>
    }
  </ListingForm>
}

view Preview(files: Listing) {
  live lost = state.current().marks_lost_by(files)

  <p role="status">{summary_of(files)}</p>
  if not @lost.is_empty() {
    <MarkList marks={@lost} can_forget={false}>
      "With this listing, {@lost.size.with_noun("mark", "marks")} would be lost:"
    </MarkList>
  }
}

fn summary_of(files: Listing) -> Text {
  found = "Found {files.size.with_noun("file", "files")}, {sizes.show(total_size(files))} in all."
  if state.files.is_empty() or state.setup.is_example { return found }

  difference = Changes.between(state.files.value, files)
  changed = difference.to_copy.count((path, _) => state.files.has(path))
  added = difference.to_copy.size - changed
  gone = difference.to_delete.size
  warning = if gone == state.files.size {
    " No path is the same, so check that it was made in the same folder."
  } else {
    ""
  }

  "{found} Since the last listing: {added} new, {changed} changed, {gone} gone.{warning}"
}
