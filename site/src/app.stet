import extra/panes { Pane, Panes }
import widgets/dialog
import widgets/toasts
import widgets/tooltips
import ./agenda { Agenda }
import ./desk
import ./selection
import ./files { DraftMenu }
import ./progress { Progress }
import ./preview { Preview }
import ./source { Source }

const layout = [
  Pane { label: "Editor", size: 380, least: 280 },
  Pane { label: "Preview", least: 360 },
  Pane { label: "Disputes", size: 330, least: 280 },
]

view Page() {
  <div class="app" on.keydown={undo_by_keys(event)}>
    <header class="masthead dark">
      <h1><b>"["</b>"Bracketed"<b>"]"</b>" Treaty Text"</h1>
      <Progress/>
      <div class="commands"><DraftMenu/></div>
    </header>
    <main>
      <Panes panes={layout}>
        view pane(index) {
          if index == 0 { <Source/> } else if index == 1 { <Preview/> } else { <Agenda/> }
        }
      </Panes>
    </main>
    <dialog.ConfirmDialog/>
    <toasts.ToastList/>
    <tooltips.Tooltips/>
  </div>
}

// The textarea's own history wouldn't have the changes that the page's buttons make.
fn undo_by_keys(press: KeyEvent) {
  if press.alt or not (press.ctrl or press.meta) { return }
  direction: desk.Direction = match press.key.lower_ascii() {
    "z" => if press.shift { :forward } else { :back }
    "y" if press.ctrl => :forward
    else => return
  }

  press.prevent_default()
  selection.retrace(direction, is_typing: press.in_text_field)
}
