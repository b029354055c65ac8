import widgets/toasts
import widgets/tooltips
import ./panels/masthead { Masthead }
import ./panels/inspector { Inspector }
import ./panels/setup { Setup }
import ./panels/stage { Stage }
import ./state/design

view Page() {
  <div class="app light finish-{design.kitchen.style.finish.name}">
    <Masthead/>
    <main class="workspace">
      <Setup/>
      <Stage/>
      <div class="review sidebar"><Inspector/></div>
    </main>
    <toasts.ToastList/>
    <tooltips.Tooltips/>
  </div>
}
