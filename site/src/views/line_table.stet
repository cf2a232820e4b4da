// A list of files, with the reason that each is in it.
import browser
import icons { Icon }
import extra/data_table { DataTable, column }
import ../lists { Line }
import ../sizes

pub view LineTable(lines: List<Line>, title: Str, has_actions: Bool, children: view()) {
  live columns = [
    column("action", "Action"),
    column("path", "File", cell_class: "wraps"),
    column("size", "Size", numeric: true, searchable: false),
    column("why", "Why", cell_class: "wraps"),
  ].filter(it => has_actions or it.field != "action")
  live table = data_table.table(lines, line => line.path, @columns)

  <div class="sheet panel">
    <DataTable table={@table} label={title}>
      view cell(line, field) {
        match field {
          "action" => <span
            class="badge"
            class.danger={line.action == :delete}
            class.success={line.action == :copy_over}
          >
            {line.action.label}
          </span>
          "size" => "{sizes.show(line.size)}"
          else => "{@table.cell_text(line, field)}"
        }
      }
      view buttons() {
        <button on.click={Files.download(File([lists.as_text(lines)], "{title}.txt"))}>
          <Icon name={icons.download}/>"List"
        </button>
        children()
      }
    </DataTable>
  </div>
}
