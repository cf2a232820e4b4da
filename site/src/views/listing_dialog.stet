// Takes a new listing, and says what it found in it before anything changes.
import uploads { DropZone, FileButton }
import extra/code_view { Code, CodeField }
import widgets/dialog { AlertDialog }
import widgets/toasts
import ../listing/faults { Problem }
import ../listing/listing { Listing, total_size }
import ../listing/reading { decode, read_listing }
import ../rules/changes { Changes }
import ../sizes
import ../state
import ./lost_marks { MarkList }

// `tr` turns a line break in a name into a tab, for which that file is then reported.
const find_command: Str = embed "../scripts/list.sh"

const dir_command = `cmd /u /c "dir /s /a /-c > ..\listing.txt"`
const problems_named = 5
const max_bytes_in_field = 200_000

pub view ListingDialog(on.close) {
  var typed = ""

  // A file or a huge paste stays out of the field, which would be slow to draw it.
  var opened: (Text, Text)? = none
  var is_file_unreadable = false

  live found = read_listing(if @opened is some((_, text)) { text } else { @typed })
  live lost = if @found.files.is_empty() { [] } else { state.current().marks_lost_by(@found.files) }

  action open(files: List<File>) {
    restart if running

    file = files.first() else return
    text = if await Files.read_bytes(file) is some(bytes) { decode(bytes) } else { none }
    @is_file_unreadable = text is none
    @opened = text.map(it => (Files.name(file), it))
  }

  fn paste(pasted: TextEvent) {
    if pasted.text.size <= max_bytes_in_field or not @typed.is_blank() { return }
    pasted.prevent_default()
    @opened = ("your long listing", pasted.text)
  }

  fn use_it() {
    reading = @found
    was_example = state.setup.is_example
    state.change(project => project.use_listing(reading.files, reading.problems))
    if was_example {
      toasts.show("The sticks are still the example's. Click each one to make it yours.")
    }

    on.close()
  }

  <AlertDialog class="listing" aria-label="New listing" on.close={on.close()}>
    <DropZone class="frame" on.files={open(value)}>
      <div class="stack body">
        <hgroup>
          <h2>"Paste a listing"</h2>
          <p>
            "Give each file a line, with its size and then its path. Or run one of these in the library's folder, and open the listing.txt that it leaves beside that folder."
          </p>
        </hgroup>
        if not state.setup.is_example and not state.is_up_to_date {
          <p class="alert reminder">
            "Your current lists aren't marked as copied. If you did carry them out, mark that first, or those files will be copied again."
          </p>
        }
        <div class="commands">
          <Code title="Linux" language="sh" text={find_command.trim()} line_numbers={false} wrap/>
          <Code title="Windows" text={dir_command} line_numbers={false} wrap/>
        </div>
        if @opened is some((name, _)) {
          <p class="row">
            "Opened {name}." <button class="link" on.click={@opened = none}>"Use another"</button>
          </p>
        } else {
          // Escape is the keyboard's way out of the field, so here it mustn't close the dialog.
          <CodeField
            aria-label="Listing"
            value={edit @typed}
            indent="\t"
            on.keydown.escape={event.prevent_default()}
            on.paste={paste(event)}
            autofocus
            placeholder="12 MB Manuals/Python/tutorial.pdf\n48213 Manuals/index.html"
          />
          <small class="muted">
            "Tab types a tab here. To move on, press Escape and then Tab."
          </small>
        }
        if @is_file_unreadable and @opened is none {
          <p class="alert danger" role="alert">
            "That file isn't UTF-8 or UTF-16 text. Make it with one of the commands above."
          </p>
        }
        if not @found.files.is_empty() { <p role="status">{summary_of(@found.files)}</p> }
        if not @lost.is_empty() {
          <MarkList marks={@lost} can_forget={false}>
            "With this listing, {@lost.size.with_noun("mark", "marks")} would be lost:"
          </MarkList>
        }
        if not @found.problems.is_empty() { <Problems problems={@found.problems}/> }
      </div>
      <div class="row">
        <FileButton multiple={false} on.files={open(value)}>"Open a file"</FileButton>
        <button class="end" on.click={on.close()}>"Cancel"</button>
        <button class="primary" disabled={@found.files.is_empty()} on.click={use_it()}>
          if @found.problems.is_empty() { "Use this listing" } else { "Use the other lines" }
        </button>
      </div>
    </DropZone>
  </AlertDialog>
}

fn summary_of(files: Listing) -> Text {
  found = "Found {files.size.with_noun("file", "files")}, {sizes.show(total_size(files))} in all."
  if state.files.is_empty() or state.setup.is_example { return found }

  difference = Changes.between(state.files.value, files)
  changed = difference.to_copy.count((path, _) => state.files.has(path))
  added = difference.to_copy.size - changed
  gone = difference.to_delete.size
  warning = if gone == state.files.size {
    " No path is the same, so check that it was made in the same folder."
  } else {
    ""
  }

  "{found} Since the last listing: {added} new, {changed} changed, {gone} gone.{warning}"
}

view Problems(problems: [Problem]) {
  <ul class="alert warning problems">
    for problem in problems[..min(problems.size, problems_named)] {
      <li>"Line {problem.line_number} {problem.fault.explanation()}."</li>
    }
    if problems.size > problems_named { <li>"In all, {problems.size} lines can't be used."</li> }
  </ul>
}
