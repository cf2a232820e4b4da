// What to copy to each stick and delete from it.
import browser
import icons { Icon }
import widgets/tabs
import widgets/toasts
import ../lists
import ../planning/planner { Priority }
import ../rules/notes { Note }
import ../scripts { ScriptFile, Shell, script }
import ../state
import ./line_table { LineTable }

pub view ChangesTab() {
  var chosen: Size = 0
  live shown: Size = if @chosen < state.plan.loads.size { @chosen } else { 0 }

  if state.plan.loads.is_empty() {
    <div class="empty"><Icon name={icons.usb}/><p>"Add a stick to get its lists."</p></div>
    return
  }

  <div class="stack">
    <Overview/>
    <div class="by-stick">
      <tabs.Tabs
        id="stick-lists"
        class="sticks"
        aria-label="Stick"
        is_vertical
        items={state.plan.all_sticks()}
        selected={@shown}
        on.select={@chosen = value}
      >
        view label(number) {
          load = state.plan.loads.get(number) else return
          <span class="place color-{load.stick.color()}">{load.stick.name}</span>
          if load.stick.is_away {
            <small>" Away. {lists.waiting(state.to_do[number])}"</small>
          } else {
            <small>" {lists.summary(state.to_do[number..=number])}"</small>
          }
        }
      </tabs.Tabs>
      <tabs.Panel id="stick-lists" class="lists">
        <StickLists key={@shown} number={@shown}/>
      </tabs.Panel>
    </div>
  </div>
}

view Overview() {
  <div class="overview panel">
    <hgroup>
      <h2>{lists.summary(state.to_do_now)}</h2>
      <p>
        if state.can_plan_again {
          "Every stick is done. Mark all as copied to plan again, which may find room for more."
        } else {
          "Delete first, then copy. Mark each stick as copied once it's done, and the next listing will start from there."
        }
      </p>
    </hgroup>
    if not state.record.is_empty() {
      <div class="segmented" role="group" aria-label="What matters more">
        for priority in Priority.all {
          <button
            aria-pressed={state.setup.priority == priority}
            on.click={state.set_priority(priority)}
          >
            if priority == :least_copying {
              "Leave things in place"
            } else {
              "Repack for fewer cuts"
            }
          </button>
        }
      </div>
    }
    <button disabled={state.is_up_to_date and not state.can_plan_again} on.click={mark_as_copied()}>
      <Icon name={icons.check}/>"Mark all as copied"
    </button>
    <div class="notes row">
      <label>
        <input
          type="checkbox"
          checked={state.setup.leaves_notes}
          on.change={state.change(project => project.set_notes(checked))}
        />
        "Leave a note on each stick"
      </label>
    </div>
  </div>
}

fn mark_as_copied() {
  state.mark_as_copied()
  toasts.show(
    "Noted what's on each stick at hand. Paste a new listing when the library changes.",
    kind: :success,
  )
}

view StickLists(number: Size) {
  live lines = state.to_do.get(number)
      .map(it => lists.to_do(state.plan, state.first_record.value, number, it))
    else []
  live linux = script_file(:posix, number)
  live windows = script_file(:powershell, number)

  stick = state.plan.loads.get(number)?.stick else return

  if @lines.is_empty() {
    <div class="empty">
      <Icon name={icons.circle_check}/><p>"{stick.name} can stay just as it is."</p>
    </div>
  } else if stick.is_away {
    <LineTable lines={@lines} title={stick.name} has_actions>
      <span class="badge warning">"These wait until {stick.name} is back"</span>
    </LineTable>
  } else {
    <LineTable lines={@lines} title={stick.name} has_actions>
      <button on.click={download(@linux)}>
        <Icon name={icons.terminal}/>"Linux script"
      </button>
      <button on.click={download(@windows)}>
        <Icon name={icons.terminal}/>"Windows script"
      </button>
      <button on.click={state.mark_one_as_copied(stick.id)}>
        <Icon name={icons.check}/>"Mark as copied"
      </button>
    </LineTable>
    <p class="how muted">
      "A script does all of this for you, and asks first if a folder could be the wrong one. Run it in the library's folder, and name the stick's:"
      <br/>
      <code>"sh ~/Downloads/{@linux.name} /media/stick"</code>
      <br/>
      <code>"powershell -ExecutionPolicy Bypass -File C:\\…\\{@windows.name} E:\\"</code>
    </p>
  }
  if state.plan.notes[number] is some(note) { <NoteButton note={note}/> }
}

view NoteButton(note: Note) {
  <p class="how row">
    <button on.click={Files.download(File([note.text], note.path))}>
      <Icon name={icons.download}/>"Download the note"
    </button>
    <span class="muted">
      "It says where the rest is. To copy it by hand, put it at the top of the library's folder on this stick, named {note.path}."
    </span>
  </p>
}

fn script_file(shell: Shell, number: Size) -> ScriptFile {
  sticks = state.plan.sticks()
  text = script(shell, number, sticks, state.to_do, state.files.value, state.record.value)
  ScriptFile(shell, sticks[number], text)
}

fn download(file: ScriptFile) { Files.download(File([file.text], file.name)) }
