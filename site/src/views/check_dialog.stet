// Takes a listing of a stick, and says how it differs from the record before anything changes.
import extra/data_table { DataTable, column }
import widgets/dialog { Dialog }
import ../findings { Finding }
import ../listing/listing { Listing, total_size }
import ../listing/reading { Reading }
import ../rules/check { Check }
import ../rules/stick { Stick }
import ../sizes
import ../state
import ./listing_form { ListingForm }

// The folder above the library's may be on the stick too, so these write to the home folder.
const find_command: Str = embed "../scripts/list_stick.sh"
const dir_command = `cmd /u /c "dir /s /a /-c > "%USERPROFILE%\stick-listing.txt""`

pub view CheckDialog(stick: Stick, on.close) {
  fn use_it(found: Listing) {
    state.use_check(stick.id, found)
    on.close()
  }

  <ListingForm
    label="Check"
    find_command={find_command}
    dir_command={dir_command}
    on.close={on.close()}
  >
    <hgroup>
      <h2>"Check {stick.name}"</h2>
      <p>
        "Run one of these in the library's folder on the stick, and open the stick-listing.txt that it leaves in your home folder. They write nothing to the stick."
      </p>
    </hgroup>
    view preview(found) {
      reading = found else return
      if reading.problems.is_empty() {
        <Preview id={stick.id} found={reading.files}/>
      } else {
        <p class="alert danger" role="alert">
          "This listing can't be used until every line is mended, or a file could go unnoticed."
        </p>
      }
    }
    view accept(found) {
      reading = found else Reading {}
      <button
        class="primary"
        disabled={found is none or not reading.problems.is_empty()}
        on.click={use_it(reading.files)}
      >
        "Use this check"
      </button>
    }
  </ListingForm>
}

view Preview(id: Size, found: Listing) {
  live before = state.current().known_on(id)
  live after = Check(found, @before, state.files.value, state.plan.note_for(id))
  live rows = findings.findings(@before, @after, state.files.value)

  <p role="status">
    "Found {found.size.with_noun("file", "files")}, {sizes.show(total_size(found))} in all: {findings.summary(@rows)}."
  </p>
  if @after.copies.is_empty()
      and @after.strangers.any((path, _) => not @before.strangers.has(path)) {
    <p class="alert warning">
      "None of these is the library's, and a stranger stays one. If some should be, see that the listing was made in the library's folder, and that the library's own is up to date."
    </p>
  }
  if not @rows.is_empty() { <FindingTable rows={@rows} title="Findings"/> }
}

pub view StrangersDialog(stick: Stick, on.close) {
  live rows = findings.strangers_in(stick.strangers.files)

  <Dialog class="strangers" aria-label="Strangers" on.close={on.close()}>
    <div class="stack">
      <hgroup>
        <h2>"Strangers on {stick.name}"</h2>
        <p>"These are other people's files, which no list or script deletes or overwrites."</p>
      </hgroup>
      <FindingTable rows={@rows} title="Strangers"/>
      <div class="row"><button class="end" on.click={on.close()}>"Close"</button></div>
    </div>
  </Dialog>
}

view FindingTable(rows: List<Finding>, title: Str) {
  live columns = [
    column("path", "File", cell_class: "wraps"),
    column("size", "Size", numeric: true, searchable: false),
    column("what", "Finding", cell_class: "wraps"),
  ]
  live table = data_table.table(rows, row => row.path, @columns)

  <DataTable table={@table} label={title}>
    view cell(row, field) {
      if field == "size" { "{sizes.show(row.size)}" } else { "{@table.cell_text(row, field)}" }
    }
  </DataTable>
}
