// Starting over, and keeping a kitchen in a file.
import browser
import icons { Icon }
import json
import uploads
import widgets/dialog
import widgets/menus
import ../rules/kitchen { Kitchen }
import ../rules/samples
import ../rules/saved
import ../state/design
import ../state/viewing
import ./setup

pub view ProjectMenu() {
  var is_choosing_file = false

  <menus.Menu class="ghost" aria-label="Kitchen">
    view label() {
      <Icon name={icons.folder_open}/><span class="wide-only">"Kitchen"</span>
    }
    <menus.MenuItem on.click={start_empty()}>"Start with an empty room"</menus.MenuItem>
    <menus.MenuItem on.click={start(samples.family_u())}>"Sample: family U"</menus.MenuItem>
    <menus.MenuItem on.click={start(samples.apartment_l())}>"Sample: apartment L"</menus.MenuItem>
    <menus.MenuItem on.click={start(samples.narrow_galley())}>
      "Sample: narrow galley"
    </menus.MenuItem>
    <hr/>
    <menus.MenuItem on.click={Files.download(File([json.encode(design.kitchen)], "kitchen.json"))}>
      "Save to a file"
    </menus.MenuItem>
    <menus.MenuItem on.click={@is_choosing_file = true}>"Open a file…"</menus.MenuItem>
  </menus.Menu>
  if @is_choosing_file { <OpenDialog on.close={@is_choosing_file = false}/> }
}

action start(sample: Kitchen) {
  skip if running

  _ = await design.start_from(sample)
}

action start_empty() {
  skip if running

  if not await design.start_from(samples.empty_room()) { return }
  viewing.set_ordering(false)
  setup.begin_measuring()
}

view OpenDialog(on.close) {
  var problem: Text? = none

  action open(files: List<File>) {
    skip if running

    file = files.first() else return
    text = await Files.read_text(file)
    if text is some(contents) and saved.read(contents) is some(opened) {
      if await design.start_from(opened) { await on.close() }
    } else {
      @problem = "{Files.name(file)} isn't a kitchen that was saved from this page."
    }
  }

  <dialog.Dialog aria-label="Open a kitchen" on.close={on.close()}>
    <h2>"Open a kitchen"</h2>
    <uploads.DropZone class="empty" on.files={open(value)}>
      <p>"Drop a saved kitchen here, or"</p>
      <uploads.FileButton accept=".json" multiple={false} on.files={open(value)}>
        "Choose a file"
      </uploads.FileButton>
    </uploads.DropZone>
    if @problem is some(problem) { <p class="danger" role="alert">{problem}</p> }
    <footer><button on.click={on.close()}>"Cancel"</button></footer>
  </dialog.Dialog>
}
