// The commands that start, open and download drafts.
import browser
import icons { Icon }
import uploads
import widgets/dialog
import widgets/menus
import widgets/toasts
import ./desk
import ./selection

const blank_draft = """
  @EAS Eastmark
  @WES Westmark

  # Untitled agreement

  The Parties [shall \{+EAS -WES} | may \{+WES}] cooperate.
  """

pub view FileCommands() {
  <uploads.FileButton
    class="small ghost"
    multiple={false}
    on.files={for file in value { open_file(file) }}
  >
    "Open"
  </uploads.FileButton>
  <menus.Menu class="small ghost">
    view label() {
      "Draft"
      <Icon name={icons.chevron_down}/>
    }
    <menus.MenuItem on.click={start_from(blank_draft)}>"New draft"</menus.MenuItem>
    <menus.MenuItem on.click={Files.download(File([desk.source], "draft.txt"))}>
      "Download the source"
    </menus.MenuItem>
    <menus.MenuItem on.click={start_from(desk.sample)}>"Load the sample"</menus.MenuItem>
  </menus.Menu>
}

action open_file(file: File) {
  queue if running

  if await Files.read_text(file) is some(text) {
    // A textarea has only "\n", and the positions in it have to match the source's.
    start_from(text.replace("\r\n", "\n").replace("\r", "\n"))
  } else {
    toasts.show("That file isn't plain text.", kind: :error)
  }
}

action start_from(text: Text) {
  skip if running

  has_work = desk.source != desk.sample and desk.source != blank_draft
  detail = "Undo can bring it back, but only until this page is closed or reloaded."
  if has_work
      and not await dialog.confirm("Replace your draft?", detail: detail, accept: "Replace") {
    return
  }

  desk.rewrite(text)
  selection.clear()
}
