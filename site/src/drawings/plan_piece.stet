// One cabinet or appliance from above, in its wall's frame.
import ../rules/fronts { Front }
import ../rules/inches { inch }
import ../rules/pieces { Piece }
import ../rules/space { Extent }
import ./shapes { Area }

pub view Top(piece: Piece) {
  (x, y, kind) = (piece.body.x, piece.body.y, piece.product.kind)

  <Area
    class="top"
    class.steel={kind.group == :appliance}
    class.tall={kind.group == :tall}
    across={x}
    down={y}
  />
  match kind {
    :sink_base => {
      <Area class="basin" across={x.inset(3 * inch)} down={Extent(5 * inch, 22 * inch)} rx="20"/>
      <path class="tap" d="M {x.middle()} 18 v 36 M {x.middle() - 26} 18 h 52"/>
    }
    :range => {
      for across in [x.from + 6 * inch, x.to - 6 * inch] {
        for down in [7 * inch, 19 * inch] { <circle class="burner" cx={across} cy={down} r="26"/> }
      }
    }
    :base_susan | :wall_susan => if piece.is_main() {
      offset = y.to * 2 / 3
      <circle
        class="hidden-line"
        cx={if piece.product.hinge == :left { x.from + offset } else { x.to - offset }}
        cy={offset}
        r={offset * 2 / 3}
      />
    }
    else => {}
  }
}

// `openness` runs from 0 for shut to 1 for wide open.
pub view FrontFromAbove(front: Front, openness: F64, is_jammed: Bool) {
  panel = front.panel

  <g class="front" class.jammed={is_jammed} class.steel={front.material is :steel | :oven_glass}>
    match front.motion {
      :swings(hinge) => {
        (pivot, edge) = if hinge == :left {
          (panel.x.from, panel.x.to)
        } else {
          (panel.x.to, panel.x.from)
        }
        radius = panel.x.size()
        <path
          class="sweep"
          d="M {pivot} {panel.y.to} H {edge} A {radius} {radius} 0 0 {if hinge == :left { 1 } else { 0 }} {pivot} {panel.y.to + radius} Z"
        />
        <g transform="rotate({-90.0 * openness * F64(hinge.sign())} {pivot} {panel.y.to})">
          <Shut front={front}/>
        </g>
      }
      :slides(travel) => {
        out = F64(travel) * openness
        <Area class="sweep" across={panel.x} down={Extent(panel.y.to, panel.y.to + travel)}/>
        <rect
          class="drawer-box"
          x={panel.x.from + 6}
          y={panel.y.from}
          width={panel.x.size() - 12}
          height={out}
        />
        <g transform="translate(0 {out})"><Shut front={front}/></g>
      }
      :drops => {
        out = F64(panel.z.size()) * (90.0 * openness).to_radians().sin()
        <Area
          class="sweep"
          across={panel.x}
          down={Extent(panel.y.to, panel.y.to + panel.z.size())}
        />
        <rect class="panel" x={panel.x.from} y={panel.y.from} width={panel.x.size()} height={out}/>
        <g transform="translate(0 {out})"><Shut front={front}/></g>
      }
      :fixed => <Shut front={front}/>
    }
  </g>
}

view Shut(front: Front) {
  <Area class="panel" across={front.panel.x} down={front.panel.y}/>
  if front.handle is some(handle) {
    <path
      class="pull"
      d="M {handle.x.from + 2} {handle.y.from} V {handle.y.to - 2} H {handle.x.to - 2} V {handle.y.from}"
    />
  }
}
