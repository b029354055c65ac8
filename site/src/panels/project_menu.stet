// Starting over, and keeping a kitchen in a file.
import browser
import icons { Icon }
import json
import uploads
import widgets/dialog
import widgets/menus
import ../rules/kitchen { Kitchen }
import ../rules/room { Room }
import ../rules/samples
import ../rules/saved
import ../state/design
import ../state/viewing
import ./setup

pub view ProjectMenu() {
  var is_opening = false

  <menus.Menu class="ghost" aria-label="Kitchen">
    view label() {
      <Icon name={icons.folder_open}/><span class="wide-only">"Kitchen"</span>
    }
    <menus.MenuItem on.click={start_empty()}>"Start with an empty room"</menus.MenuItem>
    <menus.MenuItem on.click={design.start_from(samples.family_u())}>
      "Sample: family U"
    </menus.MenuItem>
    <menus.MenuItem on.click={design.start_from(samples.apartment_l())}>
      "Sample: apartment L"
    </menus.MenuItem>
    <menus.MenuItem on.click={design.start_from(samples.narrow_galley())}>
      "Sample: narrow galley"
    </menus.MenuItem>
    <hr/>
    <menus.MenuItem on.click={Files.download(File([json.encode(design.kitchen)], "kitchen.json"))}>
      "Save to a file"
    </menus.MenuItem>
    <menus.MenuItem on.click={@is_opening = true}>"Open a file…"</menus.MenuItem>
  </menus.Menu>
  if @is_opening { <OpenDialog on.close={@is_opening = false}/> }
}

fn start_empty() {
  design.start_from(Kitchen(Room { shape: :left_l }))
  viewing.set_ordering(false)
  setup.begin_measuring()
}

view OpenDialog(on.close) {
  var problem: Text? = none

  action open(files: List<File>) {
    skip if running

    file = files.first() else return
    text = await Files.read_text(file)
    if text is some(contents) and saved.read(contents) is some(opened) {
      design.start_from(opened)
      await on.close()
    } else {
      @problem = "{Files.name(file)} isn't a kitchen that was saved from this page."
    }
  }

  <dialog.Dialog aria-label="Open a kitchen" on.close={on.close()}>
    <h2>"Open a kitchen"</h2>
    <uploads.DropZone class="empty" on.files={open(value)}>
      <p>"Drop a saved kitchen here, or"</p>
      <uploads.FileButton accept=".json" multiple={false} on.files={open(value)}>
        "Choose a file"
      </uploads.FileButton>
    </uploads.DropZone>
    if @problem is some(problem) { <p class="danger" role="alert">{problem}</p> }
    <footer><button on.click={on.close()}>"Cancel"</button></footer>
  </dialog.Dialog>
}
