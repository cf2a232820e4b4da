// The lines of the listing that gave no file, each with what's wrong with it.
import fields { Fields }
import extra/data_table { DataTable, column }
import ../state

data Row { number: Int, text: Text, why: Text }
Row is Fields

pub view UnusableLines() {
  live rows = state.unusable.map(problem => Row {
    number: problem.line_number,
    text: problem.text,
    why: "It {problem.fault.explanation(commands_are: "in “Paste a listing”")}.",
  })

  live columns = [
    column("number", "Line", numeric: true),
    column("text", "Text", cell_class: "wraps"),
    column("why", "Why", cell_class: "wraps"),
  ]
  live table = data_table.table(@rows, row => "{row.number}", @columns)

  <p>
    <b>"{@rows.size.with_noun("line", "lines")} of the listing can't be used."</b>
    " Files may be missing from the plan, even from a whole folder, until you paste a mended listing."
  </p>
  <div class="sheet panel unusable">
    <DataTable table={@table} label="Unusable lines">
      view cell(row, field) {
        if field == "text" { <samp>{row.text}</samp> } else { "{@table.cell_text(row, field)}" }
      }
    </DataTable>
  </div>
}
