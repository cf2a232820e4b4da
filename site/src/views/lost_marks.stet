// Marks that do nothing, since the listing doesn't have what they were put on.
import ../rules/marks { Mark }
import ../state

pub view LostMarks() {
  if state.lost_marks.is_empty() { return }

  <MarkList marks={state.lost_marks} can_forget>
    <b>"{state.lost_marks.size.with_noun("mark is", "marks are")} lost."</b>
    " The listing lacks the path, or has a file where the mark needs a folder. If you renamed something, mark it again in the outline."
  </MarkList>
}

pub view MarkList(marks: [Mark], can_forget: Bool, children: view()) {
  <section class="alert warning lost-marks" aria-label="Lost marks">
    <p>children()</p>
    <ul>
      for mark in marks key described(mark) {
        <li>
          <span>{described(mark)}</span>
          if can_forget {
            <button
              class="small"
              aria-label="Forget the {described(mark)}"
              on.click={state.change(project => project.setup.marks.forget(mark))}
            >
              "Forget"
            </button>
          }
        </li>
      }
    </ul>
  </section>
}

fn described(mark: Mark) -> Text { "{mark.kind.name} mark on “{mark.path}”" }
