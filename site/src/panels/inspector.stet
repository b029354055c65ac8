// The selected cabinet, and what can be done with it.
import icons { Icon }
import ../rules/catalog { Hand, Product }
import ../rules/inches { inch }
import ../rules/kitchen { Slot }
import ../rules/row { Unit }
import ../state/arranging
import ../state/design
import ./length_field { LengthField }
import ./measure { CornerField }

pub view Inspector() {
  piece = design.surveyed.piece(design.selected else return) else return

  <section class="part inspector" aria-label="Selected piece" key={piece.spot}>
    <div class="row">
      <h2>{piece.product.kind.label}</h2>
      <span class="badge">"{piece.number} · {piece.product.code()}"</span>
      <button class="ghost icon small end" aria-label="Deselect" on.click={design.select(none)}>
        <Icon name={icons.x}/>
      </button>
    </div>
    if piece.spot is :in_corner(hand, tier) { <CornerField hand={hand} tier={tier}/> }
    if arranging.selected_unit is some((slot, unit)) {
      <Choices product={unit.product}/>
      <Moves slot={slot} unit={unit}/>
    }
  </section>
}

view Choices(product: Product) {
  <div class="widths" role="group" aria-label="Width">
    for width in product.kind.widths() {
      <button
        class="plain tile"
        aria-label="{inches.figure(width)} inches wide"
        aria-pressed={product.width == width}
        on.click={arranging.exchange(Product { ..product, width })}
      >
        {inches.show(width)}
      </button>
    }
  </div>
  if product.has_one_door() {
    <div class="segmented" role="group" aria-label="Hinge">
      for hinge in Hand.all {
        <button
          aria-pressed={product.hinge == hinge}
          on.click={arranging.exchange(Product { ..product, hinge })}
        >
          "Hinge {hinge.name}"
        </button>
      }
    </div>
  }
}

view Moves(slot: Slot, unit: Unit) {
  row = design.kitchen.row(slot.side, slot.tier)
  (least, most) = row.range_of(slot.index)

  <div class="moves">
    <LengthField
      label="From the left end"
      name="From the left end"
      length={unit.at}
      least={least}
      most={most}
      on.measure={arranging.nudge(value - unit.at)}
    />
    <button
      class="icon"
      aria-label="Swap left"
      data-tip="Swap with its left neighbor"
      disabled={slot.index == 0}
      on.click={arranging.swap(:left)}
    >
      <Icon name={icons.chevrons_left}/>
    </button>
    <button
      class="icon"
      aria-label="Swap right"
      data-tip="Swap with its right neighbor"
      disabled={slot.index + 1 == row.units.size}
      on.click={arranging.swap(:right)}
    >
      <Icon name={icons.chevrons_right}/>
    </button>
    <button class="icon" aria-label="Remove" data-tip="Remove" on.click={arranging.remove()}>
      <Icon name={icons.trash_2}/>
    </button>
  </div>
}
