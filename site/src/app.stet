import widgets/dialog
import widgets/toasts
import widgets/tooltips
import ./help { Help }
import ./workspace { Workspace }
import ./desk
import ./selection
import ./files { FileCommands }
import ./progress { ProgressBar }

view Page() {
  <div class="app" on.keydown={undo_by_keys(event)}>
    <header class="masthead">
      <h1><b>"["</b>"Bracketed"<b>"]"</b>" Treaty Text"</h1>
      <ProgressBar/>
      <div class="commands"><Help/><FileCommands/></div>
    </header>
    <Workspace/>
    <dialog.ConfirmDialog/>
    <toasts.ToastList/>
    <tooltips.Tooltips/>
  </div>
}

// The textarea's own history wouldn't have the changes that the page's buttons make.
fn undo_by_keys(press: KeyEvent) {
  if press.alt or not (press.ctrl or press.meta) { return }
  direction: desk.Direction = match press.key.lower_ascii() {
    "z" => if press.shift { :forward } else { :back }
    "y" if press.ctrl => :forward
    else => return
  }

  press.prevent_default()
  selection.retrace(direction, is_typing: press.in_text_field)
}
