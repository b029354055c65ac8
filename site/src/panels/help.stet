import widgets/dialog
import widgets/shortcuts
import ../state/commands

pub view Help(on.close) {
  <dialog.Dialog aria-label="How it works" on.close={on.close()}>
    <h2 tabindex="-1" autofocus>"How it works"</h2>
    <ol>
      <li><b>"Measure"</b>" your walls, windows and plumbing."</li>
      <li>
        <b>"Drag"</b>
        " cabinets in. They push each other along, and a gap of under 9 inches between them becomes a yellow filler. On a touch screen, hold a piece to lift it."
      </li>
      <li><b>"Fix"</b>" whatever turns red. No fix will move your sink."</li>
      <li><b>"Print"</b>" the order list, with its plans and wall views."</li>
    </ol>
    <shortcuts.Sheet commands={commands.listed}/>
    <footer><button on.click={on.close()}>"Close"</button></footer>
  </dialog.Dialog>
}
