// The lists that someone works from: what to do to each stick, and what's left out.
import fields { Fields }
import ./listing/listing { FilePath, Listing, total_size }
import ./rules/changes { Changes, Record, has_copy }
import ./rules/plan { Plan }
import ./sizes
import ./wording

pub table Action | label: Str {
  delete         | "Delete"
  copy_over      | "Copy"
  leave_out      | "Leave out"
}

pub data Line { action: Action, path: Text, size: Int, why: Text }
pub Line is Fields

pub fn left_out(plan: Plan) -> List<Line> {
  // There's a line for each file that's left out, with its path and its size.
  claim result.size == plan.left_out.size
  claim every row, at in plan.left_out.keys() {
    entry = plan.outline.library.entries[at]
    result[row].action == :leave_out
      and result[row].path == entry.path
      and result[row].size == entry.size
  }

  plan.left_out.map((at, reason) => {
    entry = plan.outline.library.entries[at]
    Line {
      action: :leave_out,
      path: entry.path,
      size: entry.size,
      why: wording.why_left_out(plan, at, reason),
    }
  })
}

// Deleting comes first, since that makes the room. `record` is the one that the plan started from.
pub fn to_do(plan: Plan, record: Record, number: Size, changes: Changes) -> List<Line> {
  claim result.size == changes.to_delete.size + changes.to_copy.size
  claim are_lines_for(result[..changes.to_delete.size], :delete, changes.to_delete)
  claim are_lines_for(result[changes.to_delete.size..], :copy_over, changes.to_copy)

  deletions = lines_for(:delete, changes.to_delete, path => {
    if changes.to_delete[path].note is none { why_deleted(plan, path) } else { "Old note" }
  })

  deletions + lines_for(:copy_over, changes.to_copy, path => why_copied(plan, record, number, path))
}

// There's a line for each of these files, with its path and its size, and there are no others.
spec fn are_lines_for(lines: [Line], action: Action, files: Listing) -> Bool {
  lines.size == files.size
    and (every path, _ in files {
      any line in lines { line.path == path }
    })
    and every line in lines {
      line.action == action and files.get(line.path)?.size == line.size
    }
}

fn lines_for(action: Action, files: Listing, why: fn(FilePath) -> Text) -> List<Line> {
  claim are_lines_for(result, action, files)

  lines = files.map((path, version) => Line { action, path, size: version.size, why: why(path) })
  lines.sorted_by(line => line.path[..])
}

fn why_deleted(plan: Plan, path: FilePath) -> Text {
  at = plan.outline.library.find(path) else return "Gone from the library"
  if not plan.outline.library.entries[at].is_file() { return "Replaced by a folder" }
  if not plan.outline.is_chosen(at) { return "Skipped" }
  holder = plan.holders(at).first() else return "Left out"
  stick = plan.loads[holder].stick
  "Belongs on {stick.name}{if stick.is_away { ", which is away" } else { "" }}"
}

fn why_copied(plan: Plan, record: Record, number: Size, path: FilePath) -> Text {
  if plan.notes[number]?.path == path { return "Note of where the rest is" }
  if has_copy(record, plan.loads[number].stick.id, path) { return "Changed" }
  at = plan.outline.library.find(path) else panic("only listed files are copied")
  if plan.holders(at).size > 1 { return "Index, repeated" }
  source = plan.loads.first_where(load => has_copy(record, load.stick.id, path)) else return "New"
  "Was on {source.stick.name}"
}

pub fn summary(changes: [Changes]) -> Text {
  copied = changes.sum(it => it.to_copy.size)
  deleted = changes.sum(it => it.to_delete.size)
  if copied + deleted == 0 { return "Nothing to do" }
  size = sizes.show(changes.sum(it => total_size(it.to_copy)))
  "Copy {copied.with_commas()} ({size}), delete {deleted.with_commas()}"
}

pub fn waiting(changes: Changes) -> Text {
  if changes.is_empty() { return "Nothing is waiting." }
  files = changes.to_copy.size.with_noun("file", "files")
  copies = "Waiting: {files} ({sizes.show(total_size(changes.to_copy))}) to copy"
  if changes.to_delete.is_empty() { return "{copies}." }
  "{copies}, {changes.to_delete.size.with_commas()} to delete."
}

// Tabs separate the columns, so a spreadsheet can open this too.
pub fn as_text(lines: [Line]) -> Text {
  lines.map(line => "{line.action.label}\t{line.path}\t{line.size}\t{line.why}\r\n").join("")
}
