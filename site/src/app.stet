import ./panels/stage { Stage }
import ./state/design

view Page() {
  <div class="app light finish-{design.kitchen.style.finish.name}">
    <main class="workspace"><Stage/></main>
  </div>
}
