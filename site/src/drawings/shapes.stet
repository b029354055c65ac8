// The marks that the drawings share.
import ../rules/catalog { narrowest }
import ../rules/dimensions { Dimension }
import ../rules/room { Room, Side }
import ../rules/ruler { Reading, Ruler }
import ../rules/space { Extent }
import ../rules/spans { free_space }
import ./figures
import ./frame { Frame }

pub view Area(across: Extent, down: Extent, ...rect) {
  <rect
    x={across.from}
    y={down.from}
    width={max(0, across.size())}
    height={max(0, down.size())}
    ...
  />
}

// Draws its children on the plan, in one wall's frame.
pub view OnWall(room: Room, side: Side, children: view()) {
  (x, y, degrees) = frame.placement(room, side)

  <g transform="translate({x} {y}) rotate({degrees})">children()</g>
}

// A chain of dimensions, with one for each span of a row.
pub view Chain(row: [Dimension], y: Int, text_size: Int) {
  <g class="chain">
    for i, figure in figures.along(row, text_size) key i {
      span = row[i].span
      <g class.of-filler={span.content == :filler}>
        <Ticks across={Extent(span.from, span.to)} y={y} size={text_size / 4}/>
        <text
          x={figure.middle}
          y={y + (if figure.is_below { 1 } else { -1 }) * text_size * 4 / 5}
          font-size={figure.size}
        >
          {figure.text}
        </text>
      </g>
    }
  </g>
}

pub view Overall(room: Room, side: Side, ruler: Ruler, y: Int, text_size: Int) {
  length = room.wall(side).length

  <g class="overall">
    <Ticks across={Extent(0, length)} y={y} size={text_size / 4}/>
    <text x={length / 2} y={y - text_size * 4 / 5}>"{side.label} {ruler.show(length)}"</text>
  </g>
}

view Ticks(across: Extent, y: Int, size: Int) {
  <path
    class="ticks"
    d="M {across.from} {y - size} v {2 * size} m 0 {-size} H {across.to} m 0 {-size} v {2 * size}"
  />
}

// Draws a part of a wall from the front. `up` is measured from the floor.
pub view Upright(across: Extent, up: Extent, ...rect) {
  <rect x={across.from} y={-up.to} width={max(0, across.size())} height={max(0, up.size())} .../>
}

// Marks each open gap in a row that a cabinet would fit.
pub view Gaps(row: [Dimension], down: Extent, box: Frame) {
  roomy = free_space(row.map(it => it.span)).filter(space => space.size() >= narrowest)

  for i, gap in row if gap.span.content == :open key i {
    across = Extent(gap.span.from, gap.span.to)
    if not roomy.any(space => space.overlaps(across)) { continue }
    (label, size) = gap_label(box, gap.width)
    <g class="gap">
      <Area across={across.inset(6)} down={down.inset(6)} rx="8"/>
      <text x={across.middle()} y={down.middle()} font-size={size}>{label}</text>
    </g>
  }
}

fn gap_label(box: Frame, width: Reading) -> (Text, Int) {
  (length, size) = (width.show(), min(box.text_size, width.length / 6))
  if box.shortens(size) {
    (length, box.size_to_fit(length, width.length))
  } else {
    ("{length} open", size)
  }
}
