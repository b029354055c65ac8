// The catalog to pick from, and the choice of handles and finish.
import ../drawings/wall_piece { Carcass, FrontFace }
import ../rules/catalog { Kind, Product }
import ../rules/inches { inch }
import ../rules/kitchen { Finish, Handle, Style }
import ../rules/pieces
import ../state/arranging
import ../state/carrying
import ../state/design

pub view Showroom() {
  <p class="muted">"Drag a piece onto the drawing, or click it to fill the next gap."</p>
  <div class="shelves">
    <Shelf
      title="Base and tall cabinets"
      kinds={Kind.all.filter(kind => kind.group is :base | :tall)}
    />
    <Shelf title="Appliances" kinds={Kind.all.filter(kind => kind.group == :appliance)}/>
    <Shelf title="Wall cabinets" kinds={Kind.all.filter(kind => kind.group == :wall)}/>
  </div>
}

view Shelf(title: Str, kinds: [Kind]) {
  <section class="part">
    <h3>{title}</h3>
    <div class="shelf">
      for kind in kinds { <Offer kind={kind}/> }
    </div>
  </section>
}

view Offer(kind: Kind) {
  var size = kind.usual
  live product = kind.product(@size)

  <div class="tile offer">
    <button
      class="plain"
      aria-label="Add {kind.label}"
      on.pointerdown={carrying.press_product(@product, event)}
      on.click={arranging.add(@product)}
    >
      <Portrait product={@product}/>
      {kind.label}
    </button>
    <select aria-label="{kind.label} width" value={edit @size}>
      for choice in kind.sizes {
        <option value="{choice}">{inches.show(choice * inch)}</option>
      }
    </select>
  </div>
}

pub view Portrait(product: Product) {
  piece = pieces.alone(product, design.kitchen.style.handle)
  height = max(piece.body.z.size() + 2 * inch, 50 * inch)

  <svg
    class="drawing wall-view portrait"
    aria-hidden="true"
    viewBox="{-inch} {inch - piece.body.z.from - height} {product.width + 2 * inch} {height}"
  >
    <Carcass piece={piece}/>
    for i, front in piece.fronts key i { <FrontFace front={front}/> }
  </svg>
}

pub view Styles() {
  style = design.kitchen.style

  <section class="part">
    <h3>"Handles"</h3>
    <p class="muted">
      "The further a handle stands out, the wider your corner fillers have to be."
    </p>
    for handle in Handle.all {
      <button
        class="plain tile handle-choice"
        aria-label={handle.label}
        aria-pressed={style.handle == handle}
        on.click={design.restyle(Style { ..style, handle })}
      >
        <svg viewBox="-36 -6 72 26" aria-hidden="true">
          <rect x="-36" y="-6" width="72" height="6"/>
          <path d="M {2 - handle.length / 2} 0 v {handle.reach - 2} h {handle.length - 4} V 0"/>
        </svg>
        {handle.label}
        <span class="muted">"{inches.show(handle.reach)} out"</span>
      </button>
    }
  </section>
  <section class="part">
    <h3>"Finish"</h3>
    <div class="shelf">
      for finish in Finish.all {
        <button
          class="plain tile finish-{finish.name} swatch"
          aria-pressed={style.finish == finish}
          on.click={design.restyle(Style { ..style, finish })}
        >
          <Portrait product={Kind.door_base.product(24)}/>
          {finish.label}
        </button>
      }
    </div>
  </section>
}
