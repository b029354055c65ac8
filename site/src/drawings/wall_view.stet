// One wall, as you see it from the middle of the room.
import ../rules/catalog { Hand, Tier }
import ../rules/dimensions
import ../rules/fronts { toe_kick }
import ../rules/inches { inch }
import ../rules/pieces { Piece }
import ../rules/room { Opening, Room, Side, ceiling, wall_thickness }
import ../rules/ruler { Ruler }
import ../rules/space { Extent }
import ../rules/survey { Survey }
import ./doors { Doors }
import ./figures
import ./frame { Frame, Lettering }
import ./panes
import ./shapes { Chain, Gaps, Overall, Upright }
import ./wall_piece { Carcass, FrontFace }

pub view WallView(
  survey: Survey,
  side: Side,
  doors: Doors = Doors {},
  lettering: Lettering = :normal,
  ruler: Ruler = :inches,
  children: view(),
) {
  room = survey.kitchen.room
  usual = frame.of_wall(room, side, lettering)
  upper = dimensions.along(survey.kitchen, side, :upper, ruler)
  base = dimensions.along(survey.kitchen, side, :base, ruler)
  (top, bottom) =
    (figures.headroom(upper, usual.text_size), figures.headroom(base, usual.text_size))
  box = usual.grown(top: top, bottom: bottom)

  <svg
    class="drawing wall-view"
    class.large-lettering={lettering == :large}
    role="group"
    aria-label="{side.label} view"
    viewBox="{box.x} {box.y} {box.width} {box.height}"
    font-size={box.text_size}
    style.--growth={F64(box.height) / F64(usual.height)}
  >
    <BareWall room={room} side={side}/>
    for tier in Tier.all {
      <Gaps
        row={if tier == :base { base } else { upper }}
        down={Extent(-tier.top, -tier.bottom)}
        box={box}
      />
    }
    <Trim survey={survey} side={side}/>
    for i, piece in survey.pieces if piece.side == side key i { <Carcass piece={piece}/> }
    for i, piece in survey.pieces if piece.side == side key i {
      for index, front in piece.fronts key index {
        (openness, is_jammed) = doors.pose(survey, piece, index)
        <FrontFace front={front} openness={openness} is_jammed={is_jammed}/>
      }
    }
    <Corners room={room} side={side}/>
    for i, piece in survey.pieces if piece.side == side key i {
      <Tag box={box} piece={piece}/>
    }
    if room.wall(side).plumbing is some(drain) {
      <circle class="drain" cx={drain} cy={-14 * inch} r="12"/>
    }
    <Chain
      row={upper}
      y={-ceiling - figures.chain_offset(box.text_size)}
      text_size={box.text_size}
    />
    <Chain row={base} y={box.text_size * 2 + bottom} text_size={box.text_size}/>
    <Overall
      room={room}
      side={side}
      ruler={ruler}
      y={-ceiling - figures.overall_offset(box.text_size) - top}
      text_size={box.text_size}
    />
    children()
  </svg>
}

view BareWall(room: Room, side: Side) {
  (wall, height) = (room.wall(side), Extent(0, ceiling))

  <Upright class="plaster" across={Extent(0, wall.length)} up={height}/>
  for end in Hand.all if room.ends_at_wall(side, end) or room.corner_at(side, end) is not none {
    from = if end == :left { -wall_thickness } else { wall.length }
    <Upright class="masonry" across={Extent(from, from + wall_thickness)} up={height}/>
  }
  <Upright
    class="masonry"
    across={Extent(0, wall.length).inset(-wall_thickness)}
    up={Extent(-6, 0)}
  />
  for i, opening in wall.openings key i { <OpeningFace opening={opening}/> }
}

view OpeningFace(opening: Opening) {
  <Upright class="casing" across={opening.x()} up={opening.z()}/>
  for i, pane in panes.of(opening) key i {
    <Upright class="opening-{opening.kind.name}" across={pane.x} up={pane.z}/>
  }
}

view Trim(survey: Survey, side: Side) {
  for i, filler in survey.fillers if filler.side == side key i {
    <Upright class="filler" across={filler.x} up={filler.z}/>
    if filler.tier == :base {
      <Upright class="toe-kick" across={filler.x} up={Extent(0, toe_kick)}/>
    }
  }
  for i, panel in survey.panels if panel.side == side key i {
    <Upright class="end-panel" across={panel.x} up={panel.block().z}/>
  }

  // A countertop that comes round the corner is seen end on.
  room = survey.kitchen.room

  for i, top in survey.countertops key i {
    slab = top.slab().in_room(room, top.side).on_wall(room, side)
    if slab.y.from == 0 { <Upright class="counter" across={slab.x} up={slab.z}/> }
  }
}

// The rows of the walls on each side are seen end on.
view Corners(room: Room, side: Side) {
  for end in Hand.all if room.corner_at(side, end) is not none {
    for tier in Tier.all {
      from = if end == :left { 0 } else { room.wall(side).length - tier.depth }
      up = Extent(max(tier.bottom, toe_kick), tier.top)
      (width, height) = (tier.depth, up.size())
      if tier == :base {
        <Upright class="toe-kick" across={Extent(from, from + width)} up={Extent(0, toe_kick)}/>
      }
      <Upright class="section" across={Extent(from, from + width)} up={up}/>
      <path
        class="hidden-line"
        d="M {from} {-tier.top} l {width} {height} m {-width} 0 l {width} {-height}"
      />
    }
  }
}

// A base unit is labeled on its toe kick, and an upper one above it.
view Tag(box: Frame, piece: Piece) {
  (label, size) = fitted_label(box, piece)
  is_base = piece.tier() == :base
  above = min(piece.body.z.to + size, ceiling - size * 3 / 5)

  if piece.product.kind is :range | :fridge {
    <text class="tag" x={piece.body.x.middle()} y={-toe_kick} font-size={size}>{label}</text>
  } else {
    <text
      class="tag"
      class.on-dark={is_base}
      x={piece.body.x.middle()}
      y={if is_base { -max(toe_kick, size) / 2 } else { -above }}
      font-size={size}
    >
      {label}
    </text>
  }
}

// Large lettering may be taller than the toe kick.
fn fitted_label(box: Frame, piece: Piece) -> (Text, Int) {
  (number, width) = ("{piece.number}", piece.body.x.size())
  label = "{number} · {piece.product.code()}"
  size = min(box.text_size, width * 3 / (2 * label.char_count()))
  if box.shortens(size) { return (number, box.size_to_fit(number, width)) }
  (label, if box.lettering == :large { size } else { min(size, toe_kick * 3 / 4) })
}
