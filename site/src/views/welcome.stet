// What's said to someone who hasn't given a library of their own yet.
import icons { Icon }
import ../example
import ../project { Project }
import ../state
import ./sections

pub view ExampleNote() {
  live is_first_month = state.files.value == example.this_month()

  <div class="example panel">
    <p>
      <b>"This is an example. "</b>
      if @is_first_month {
        "Change a stick or mark a folder, and see the colors follow."
      } else {
        "The listing has changed, and the lists have only what's different."
      }
    </p>
    if @is_first_month {
      <button class="small" on.click={skip_a_month()}>
        <Icon name={icons.calendar}/>"See next month"
      </button>
    }
    <button class="small" on.click={start_over()}>"Start my own"</button>
  </div>
}

fn skip_a_month() {
  state.skip_a_month()
  sections.show(:changes)
}

pub fn start_over() {
  state.switch_to(Project.empty())
  sections.show(:outline)
}

pub view FirstSteps(on.paste) {
  <ol class="steps">
    <li class="panel">
      <h2>"Add your sticks"</h2>
      <p>"They needn't match. Give each a name and a capacity."</p>
    </li>
    <li class="panel">
      <h2>"Paste a listing"</h2>
      <p>"It needs only paths and sizes, and never leaves this browser."</p>
      <button on.click={on.paste()}>"Show me how"</button>
    </li>
    <li class="panel">
      <h2>"Mark folders"</h2>
      <p>"Say which must stay whole, and which have an index that every piece needs."</p>
    </li>
  </ol>
}
