// Saves the whole project to a file, so that it can travel on a stick too.
import browser
import icons { Icon }
import json
import uploads { FileButton }
import widgets/dialog
import widgets/menus { Popover, close_popover }
import widgets/toasts
import ../project { Project }
import ../state
import ./welcome { start_over }

pub view BackupMenu() {
  <Popover class="ghost" popup_label="Backup">
    view label() { <Icon name={icons.save}/> "Backup" }
    <div class="stack">
      <p>
        "Your sticks, marks and listing are kept only in this browser. A backup takes them to another computer."
      </p>
      <button on.click={save_backup()}>"Save a backup"</button>
      <FileButton accept=".json" multiple={false} on.files={open_backup(value)}>
        "Open a backup"
      </FileButton>
      <button class="ghost danger" on.click={erase()}>"Start over"</button>
    </div>
  </Popover>
}

fn save_backup() {
  Files.download(File([json.encode(state.current())], "library-sticks.json"))
  close_popover()
}

action open_backup(files: List<File>) {
  restart if running

  file = files.first() else return
  text = await Files.read_text(file)
  close_popover()
  restored = Project.from_backup(text else "") else {
    toasts.show("That isn't a backup from this page. Nothing was changed.", kind: :error)
    return
  }

  state.switch_to(restored)
  toasts.show("Opened the backup. Undo brings back what was here.", kind: :success)
}

action erase() {
  skip if running

  close_popover()
  detail = "The page will forget your sticks, what's on them, and your marks."
  if await dialog.confirm(
    "Start over?",
    detail: detail,
    accept: "Forget it all",
    is_destructive: true,
  ) {
    start_over()
  }
}
