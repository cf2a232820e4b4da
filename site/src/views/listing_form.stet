// A dialog that takes a listing, pasted or opened, and points out the lines that it can't use.
import uploads { DropZone, FileButton }
import extra/code_view { Code, CodeField }
import widgets/dialog { AlertDialog }
import ../listing/faults { Problem }
import ../listing/reading { Reading, decode, read_listing }

const problems_named = 5
const max_bytes_in_field = 200_000

// `preview` and `accept` get what was read, or none until there's something to read.
pub view ListingForm(
  label: Str,
  find_command: Str,
  dir_command: Str,
  children: view(),
  preview: view(Reading?),
  accept: view(Reading?),
  on.close,
) {
  var typed = ""

  // A file or a huge paste stays out of the field, which would be slow to draw it.
  var opened: (Text, Text)? = none
  var is_file_unreadable = false

  live found: Reading? = if @opened is some((_, text)) {
    read_listing(text)
  } else if @typed.is_blank() {
    none
  } else {
    read_listing(@typed)
  }

  action open(files: List<File>) {
    restart if running

    file = files.first() else return
    text = if await Files.read_bytes(file) is some(bytes) { decode(bytes) } else { none }
    @is_file_unreadable = text is none
    @opened = text.map(it => (Files.name(file), it))
  }

  fn paste(pasted: TextEvent) {
    if pasted.text.size <= max_bytes_in_field or not @typed.is_blank() { return }
    pasted.prevent_default()
    @opened = ("your long listing", pasted.text)
  }

  <AlertDialog class="listing" aria-label={label} on.close={on.close()}>
    <DropZone class="frame" on.files={open(value)}>
      <div class="stack body">
        children()
        <div class="commands">
          <Code title="Linux" language="sh" text={find_command.trim()} line_numbers={false} wrap/>
          <Code title="Windows" text={dir_command} line_numbers={false} wrap/>
        </div>
        if @opened is some((name, _)) {
          <p class="row">
            "Opened {name}." <button class="link" on.click={@opened = none}>"Use another"</button>
          </p>
        } else {
          // Escape is the keyboard's way out of the field, so here it mustn't close the dialog.
          <CodeField
            aria-label="Listing"
            value={edit @typed}
            indent="\t"
            on.keydown.escape={event.prevent_default()}
            on.paste={paste(event)}
            autofocus
            placeholder="12 MB Manuals/Python/tutorial.pdf\n48213 Manuals/index.html"
          />
          <small class="muted">
            "Tab types a tab here. To move on, press Escape and then Tab."
          </small>
        }
        if @is_file_unreadable and @opened is none {
          <p class="alert danger" role="alert">
            "That file isn't UTF-8 or UTF-16 text. Make it with one of the commands above."
          </p>
        }
        preview(@found)
        if @found is some(found) and not found.problems.is_empty() {
          <Problems problems={found.problems}/>
        }
      </div>
      <div class="row">
        <FileButton multiple={false} on.files={open(value)}>"Open a file"</FileButton>
        <button class="end" on.click={on.close()}>"Cancel"</button>
        accept(@found)
      </div>
    </DropZone>
  </AlertDialog>
}

view Problems(problems: [Problem]) {
  <ul class="alert warning problems">
    for problem in problems[..min(problems.size, problems_named)] {
      <li>"Line {problem.line_number} {problem.fault.explanation()}."</li>
    }
    if problems.size > problems_named { <li>"In all, {problems.size} lines can't be used."</li> }
  </ul>
}
