import icons { Icon }
import site
import widgets/dialog { ConfirmDialog }
import widgets/toasts { ToastList }
import widgets/tooltips { Tooltips }
import ./state
import ./views/backup_menu { BackupMenu }
import ./views/listing_dialog { ListingDialog }
import ./views/lost_marks { LostMarks }
import ./views/sections { Sections }
import ./views/shelf { Shelf }
import ./views/welcome { ExampleNote, FirstSteps }

// After one visit the page opens with no connection, from whichever folder it's served in.
const config = site.Config { base: "./", offline: site.Offline {} }

var is_pasting = false

view Page() {
  <div class="page">
    // Until the saved project has loaded, a change would be made to the example.
    if not state.is_loading {
      <Masthead/>
      <main>
        if state.is_damaged {
          <p class="alert danger">
            "Some of what was saved can't be read, so don't rely on these lists. Open a backup, or start over."
          </p>
        }
        if state.setup.is_example { <ExampleNote/> }
        <Shelf/>
        <LostMarks/>
        if state.files.is_empty() {
          <FirstSteps on.paste={@is_pasting = true}/>
        } else {
          <Sections/>
        }
      </main>
    }
    if @is_pasting { <ListingDialog on.close={@is_pasting = false}/> }
    <ConfirmDialog/>
    <ToastList/>
    <Tooltips/>
  </div>
}

view Masthead() {
  <header class="masthead">
    <hgroup>
      <h1>"Library Across Memory Sticks"</h1>
      <p>"Divide your manuals among the sticks you have, and recopy little next month."</p>
    </hgroup>
    <div class="row">
      <button
        class="ghost icon"
        aria-label="Undo"
        data-tip="Undo"
        disabled={not state.can_undo}
        on.click={state.step_back()}
      >
        <Icon name={icons.undo_2}/>
      </button>
      <button
        class="ghost icon"
        aria-label="Redo"
        data-tip="Redo"
        disabled={not state.can_redo}
        on.click={state.step_forward()}
      >
        <Icon name={icons.redo_2}/>
      </button>
      <BackupMenu/>
      <button class="primary" on.click={@is_pasting = true}>
        <Icon name={icons.clipboard_paste}/>"Paste a listing"
      </button>
    </div>
  </header>
}
