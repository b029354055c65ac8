// All that goes to the dealer and the installer: the order list, the plan and the wall views.
import browser
import icons { Icon }
import extra/data_table { Query, column }
import extra/zoomable { Zoomable }
import ../drawings/plan { Plan }
import ../drawings/wall_view { WallView }
import ../rules/catalog { Tier }
import ../rules/ruler { Ruler }
import ../rules/survey { Survey }
import ./schedules { Schedule }
import ./spreadsheet
import ./sums { Sum }
import ./wording

pub view OrderSheet(survey: Survey, ruler: Ruler, on.choose: Ruler) {
  live tables = schedules.of(survey, ruler).in_order()

  style = survey.kitchen.style

  <main class="order-sheet">
    <header class="row">
      <hgroup>
        <h2>"Order list"</h2>
        <p class="muted">"{style.finish.label} finish, with {style.handle.label.lower_ascii()}"</p>
      </hgroup>
      <div class="row end">
        <div class="segmented" role="group" aria-label="Units">
          for choice in Ruler.all {
            <button aria-pressed={choice == ruler} on.click={on.choose(choice)}>
              {choice.label}
            </button>
          }
        </div>
        <button on.click={download(@tables)}><Icon name={icons.download}/>"Download CSV"</button>
        <button class="primary" on.click={Window.print()}>
          <Icon name={icons.printer}/>"Print"
        </button>
      </div>
    </header>
    <Unresolved survey={survey}/>
    for schedule in @tables {
      <section>
        <h3>
          "{schedule.title} "
          <span class="total">{schedule.summary()}</span>
        </h3>
        if schedule.entries.is_empty() {
          <p class="muted">"There are none in this kitchen."</p>
        } else {
          <Entries schedule={schedule} ruler={ruler}/>
        }
      </section>
    }
    <p class="muted">
      "Sizes are typical ones, so check them against your own appliances and handles. Countertop lengths include their overhangs, and any seams are dashed in purple on the plan of the base row. Appliances bring their own handles, and refrigerator panels aren't included."
    </p>
    if ruler == :millimeters {
      <p class="muted">
        "Each figure is within a millimeter of the true length. They're rounded so that each wall adds up, so the same size can differ by one. Codes and items are in inches, as they're sold."
      </p>
    }
    <Drawings survey={survey} ruler={ruler}/>
  </main>
}

// Without the byte-order mark, Excel would garble each ½ and × in the sizes.
fn download(tables: [Schedule]) {
  Files.download(File(["\u{feff}{spreadsheet.to_csv(tables)}"], "kitchen-order.csv"))
}

view Unresolved(survey: Survey) {
  live troubles = survey.first_contacts().map(jam => "{wording.headline(survey, jam)}.")
    + wording.cautions(survey)

  if not @troubles.is_empty() {
    <p class="unresolved"><b>"Before you order: "</b>{@troubles.join(" ")}</p>
  }
}

view Entries(schedule: Schedule, ruler: Ruler) {
  var sort = ""

  // A size in millimeters is longer, so its column takes a little from the item's.
  live shift = if ruler == :millimeters { 20 } else { 0 }
  live columns = [
    column("quantity", "Qty", sortable: false, width: 64),
    column("code", "Code", width: 130, cell_class: "wrap"),
    column("item", "Item", width: 270 - @shift, cell_class: "wrap"),
    column("size", schedule.size_heading, sortable: false, width: 160 + @shift, cell_class: "wrap"),
    column("place", "Where", sortable: false, cell_class: "wrap"),
  ]

  // It's all on one page, so that it all gets printed.
  live query = Query { sort: @sort, page_size: schedule.entries.size }
  live table = data_table.table(
    schedule.entries,
    entry => entry.place,
    @columns,
    @query,
    on.query: @sort = value.sort,
  )

  <data_table.Table table={@table} label={schedule.title}/>
}

view Drawings(survey: Survey, ruler: Ruler) {
  for tier in Tier.all {
    <figure>
      <h3>"Plan of the {tier.name} row"</h3>
      <Zoomable label="Plan of the {tier.name} row">
        <Plan survey={survey} tier={tier} ruler={ruler}/>
      </Zoomable>
    </figure>
  }
  for side in survey.kitchen.room.shape.sides {
    <figure>
      <h3>{side.label}</h3>
      <Zoomable label={side.label}><WallView survey={survey} side={side} ruler={ruler}/></Zoomable>
      <dl class="sums">
        for tier in Tier.all.reversed() {
          <Sum kitchen={survey.kitchen} side={side} tier={tier} label={tier.label} ruler={ruler}/>
        }
      </dl>
    </figure>
  }
}
