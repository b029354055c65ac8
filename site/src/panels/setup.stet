import widgets/tabs
import ./measure { Measure }
import ./showroom { Showroom, Styles }

table Step | label: Str {
  measure  | "Measure"
  cabinets | "Cabinets"
  style    | "Style"
}

var step = Step.cabinets

pub fn begin_measuring() { @step = :measure }

pub view Setup() {
  <section class="setup" aria-label="Setup">
    <tabs.Tabs
      id="steps"
      class="steps"
      aria-label="Steps"
      items={Step.all}
      selected={@step}
      on.select={@step = value}
    >
      view label(item) { {item.label} }
    </tabs.Tabs>
    <tabs.Panel id="steps" class="sidebar" key={@step}>
      match @step {
        :measure => <Measure/>
        :cabinets => <Showroom/>
        :style => <Styles/>
      }
    </tabs.Panel>
  </section>
}
