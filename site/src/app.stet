import widgets/dialog
import widgets/toasts
import widgets/tooltips
import ./panels/masthead { Masthead }
import ./panels/inspector { Inspector }
import ./panels/setup { Setup }
import ./panels/stage { Stage }
import ./panels/checks { Checks }
import ./panels/grips { Carried }
import ./state/carrying
import ./panels/order_sheet { OrderSheet }
import ./panels/help { Help }
import ./state/commands
import ./state/design
import ./state/viewing

view Page() {
  <div
    class="app light finish-{design.kitchen.style.finish.name}"
    on.keydown={commands.press(event, commands.on_page)}
  >
    <Masthead/>
    if viewing.is_ordering {
      <OrderSheet
        survey={design.surveyed}
        ruler={viewing.units}
        on.choose={viewing.set_units(value)}
      />
    } else {
      <Workspace/>
    }
    if viewing.shows_help { <Help on.close={viewing.set_help(false)}/> }
    <Carried/>
    <dialog.ConfirmDialog/>
    <toasts.ToastList/>
    <tooltips.Tooltips/>
  </div>
}

view Workspace() {
  <main class="workspace" on.touchmove={if carrying.load is not none { event.prevent_default() }}>
    <Setup/>
    <Stage/>
    <div class="review sidebar"><Inspector/><Checks/></div>
  </main>
}
