import widgets/toasts
import widgets/tooltips
import ./panels/masthead { Masthead }
import ./panels/measure { Measure }
import ./panels/stage { Stage }
import ./state/design

view Page() {
  <div class="app light finish-{design.kitchen.style.finish.name}">
    <Masthead/>
    <main class="workspace">
      <section class="setup"><div class="sidebar"><Measure/></div></section>
      <Stage/>
    </main>
    <toasts.ToastList/>
    <tooltips.Tooltips/>
  </div>
}
