// The marks that the drawings share.
import ../rules/catalog { narrowest }
import ../rules/dimensions { Dimension }
import ../rules/room { Room, Side }
import ../rules/ruler { Reading, Ruler }
import ../rules/space { Extent }
import ../rules/spans { free_space }
import ./figures
import ./frame { Frame }

pub view Area(across: Extent, down: Extent, ...rect) {
  <rect
    x={across.from}
    y={down.from}
    width={max(0, across.size())}
    height={max(0, down.size())}
    ...
  />
}

// Draws its children on the plan, in one wall's frame.
pub view OnWall(room: Room, side: Side, children: view()) {
  (x, y, degrees) = frame.placement(room, side)

  <g transform="translate({x} {y}) rotate({degrees})">children()</g>
}

// A chain of dimensions, with one for each span of a row.
pub view Chain(row: [Dimension], y: Int, text_size: Int) {
  all = figures.along(row, text_size)

  <g class="chain">
    // A figure that's further off has a line to its span, which passes behind the others.
    for i, figure in all if figure.line > 0 key i {
      <path class="leader" d="M {figure.middle} {y} v {text_size / 2 - figure.rise(text_size)}"/>
    }
    for i, figure in all key i {
      span = row[i].span
      <g class.of-filler={span.content is :filler(_)}>
        <Ticks across={Extent(span.from, span.to)} y={y} size={text_size / 4}/>
        <text x={figure.middle} y={y - figure.rise(text_size)} font-size={figure.size}>
          {figure.text}
        </text>
      </g>
    }
  </g>
}

pub view Overall(room: Room, side: Side, ruler: Ruler, y: Int, text_size: Int) {
  length = room.wall(side).length

  <g class="overall">
    <Ticks across={Extent(0, length)} y={y} size={text_size / 4}/>
    <text x={length / 2} y={y - text_size * 4 / 5}>"{side.label} {ruler.show(length)}"</text>
  </g>
}

view Ticks(across: Extent, y: Int, size: Int) {
  <path
    class="ticks"
    d="M {across.from} {y - size} v {2 * size} m 0 {-size} H {across.to} m 0 {-size} v {2 * size}"
  />
}

// Draws a part of a wall from the front. `up` is measured from the floor.
pub view Upright(across: Extent, up: Extent, ...rect) {
  <rect x={across.from} y={-up.to} width={max(0, across.size())} height={max(0, up.size())} .../>
}

// Marks each open gap in a row that a cabinet would fit.
pub view Gaps(row: [Dimension], down: Extent, box: Frame) {
  roomy = free_space(row.map(it => it.span)).filter(space => space.size() >= narrowest)

  for i, gap in row if gap.span.content == :open key i {
    across = Extent(gap.span.from, gap.span.to)
    if not roomy.any(space => space.overlaps(across)) { continue }
    <g class="gap">
      <Area across={across.inset(6)} down={down.inset(6)} rx="8"/>
      <GapLabel box={box} width={gap.width} x={across.middle()} down={down}/>
    </g>
  }
}

// These are the widths that a gap's label is allowed, in multiples of its font's size. They suit
// `20" open`, `1828 mm open`, and that one's first line if it takes two.
const inch_label_width = 6
const metric_label_width = 8
const metric_line_width = 5

// A label in millimeters is longer, so it takes two lines where one would have to be smaller.
view GapLabel(box: Frame, width: Reading, x: Int, down: Extent) {
  (length, is_metric) = (width.show(), width.ruler == :millimeters)
  size =
    min(box.text_size, width.length / if is_metric { metric_line_width } else { inch_label_width })

  if box.shortens(size) {
    <text x={x} y={down.middle()} font-size={box.size_to_fit(length, width.length)}>{length}</text>
  } else if is_metric and width.length < metric_label_width * size {
    // If the row is too shallow for both, they run out over the floor and not over the wall.
    top = max(down.from + size * 3 / 5, down.middle() - size / 2)
    <text y={top} font-size={size}>
      <tspan x={x}>"{length} "</tspan><tspan x={x} dy={size}>"open"</tspan>
    </text>
  } else {
    <text x={x} y={down.middle()} font-size={size}>"{length} open"</text>
  }
}
