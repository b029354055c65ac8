// The floor plan. It shows one tier in full, and the other faintly.
import ../rules/catalog { Hand, Tier, counter_depth }
import ../rules/dimensions { Dimension }
import ../rules/pieces { Piece }
import ../rules/room { Room, Side, has_corner, wall_thickness }
import ../rules/ruler { Ruler }
import ../rules/seams
import ../rules/space { Extent }
import ../rules/survey { Survey, letter }
import ./doors { Doors }
import ./figures
import ./frame { Frame, Lettering }
import ./plan_piece { FrontFromAbove, Top }
import ./plan_room { EmptyRoom }
import ./shapes { Area, Chain, Gaps, OnWall, Overall }

pub view Plan(
  survey: Survey,
  tier: Tier,
  doors: Doors = Doors {},
  lettering: Lettering = :normal,
  ruler: Ruler = :inches,
  children: view(),
) {
  room = survey.kitchen.room
  rows =
    Map.of(room.shape.sides, side => (side, dimensions.along(survey.kitchen, side, tier, ruler)))
  usual = frame.of_plan(room, lettering)
  box = framed(room, usual, rows)

  <svg
    class="drawing plan"
    role="group"
    aria-label="Floor plan"
    viewBox="{box.x} {box.y} {box.width} {box.height}"
    font-size={box.text_size}
    style.--growth={F64(box.height) / F64(usual.height)}
  >
    <EmptyRoom room={room}/>
    for i, top in survey.countertops key i {
      <OnWall room={room} side={top.side}>
        <Area class="counter" across={top.x} down={Extent(0, counter_depth)}/>
      </OnWall>
    }
    for layer in Tier.all {
      <g class="layer-{layer.name}" class.faint={layer != tier}>
        <Layer
          box={box}
          survey={survey}
          tier={layer}
          ruler={ruler}
          doors={if layer == tier { doors } else { Doors {} }}
        />
      </g>
    }
    if tier == :base { <Seams survey={survey}/> }
    for side, row in rows {
      <OnWall room={room} side={side}>
        <Chain
          row={row}
          y={-wall_thickness - figures.chain_offset(box.text_size)}
          text_size={box.text_size}
        />
        <Overall
          room={room}
          side={side}
          ruler={ruler}
          y={
            -wall_thickness
              - figures.overall_offset(box.text_size)
              - figures.headroom(row, box.text_size)
          }
          text_size={box.text_size}
        />
      </OnWall>
    }
    <Markers survey={survey} tier={tier} size={box.text_size}/>
    children()
  </svg>
}

// A wider frame is drawn smaller, so its text grows to make up for that. Larger text can need yet
// more lines, though. If half as much again isn't enough, it would only crowd the room out.
fn framed(room: Room, usual: Frame, rows: Map<Side, List<Dimension>>) -> Frame {
  for larger_by in 0..=usual.text_size / 2 {
    box = with_headroom(frame.of_plan(room, usual.lettering, larger_by: larger_by), rows)
    if box.text_size * usual.width >= usual.text_size * box.width { return box }
  }

  with_headroom(usual, rows)
}

fn with_headroom(box: Frame, rows: Map<Side, List<Dimension>>) -> Frame {
  more =
    [Side.left, :back, :right].map(side => figures.headroom(rows.get(side) else [], box.text_size))
  box.grown(left: more[0], top: more[1], right: more[2])
}

view Layer(box: Frame, survey: Survey, tier: Tier, ruler: Ruler, doors: Doors) {
  room = survey.kitchen.room

  for side in room.shape.sides {
    <OnWall room={room} side={side}>
      <Gaps
        row={dimensions.along(survey.kitchen, side, tier, ruler)}
        down={Extent(0, tier.depth)}
        box={box}
      />
    </OnWall>
  }
  for hand in Hand.all if has_corner(room.shape, hand) and room.corner(hand, tier) == :closed {
    (left, depth) = (if hand == :left { 0 } else { room.back.length - tier.depth }, tier.depth)
    <path
      class="hidden-line"
      d="M {left} 0 l {depth} {depth} h {-depth} l {depth} {-depth} v {depth} M {left} 0 v {depth}"
    />
  }
  for i, piece in survey.pieces if piece.tier() == tier key i {
    <OnWall room={room} side={piece.side}><Top piece={piece}/></OnWall>
    if piece.is_main() { <Tag box={box} room={room} piece={piece}/> }
  }
  for i, filler in survey.fillers if filler.tier == tier key i {
    <OnWall room={room} side={filler.side}>
      <Area class="filler" across={filler.x} down={Extent(0, tier.depth)}/>
    </OnWall>
  }
  for i, panel in survey.panels if tier == :base key i {
    <OnWall room={room} side={panel.side}>
      <Area class="end-panel" across={panel.x} down={panel.block().y}/>
    </OnWall>
  }
  for i, piece in survey.pieces if piece.tier() == tier key i {
    <OnWall room={room} side={piece.side}>
      for index, front in piece.fronts key index {
        (openness, is_jammed) = doors.pose(survey, piece, index)
        <FrontFromAbove front={front} openness={openness} is_jammed={is_jammed}/>
      }
    </OnWall>
  }
}

view Seams(survey: Survey) {
  for i, top in survey.countertops key i {
    <OnWall room={survey.kitchen.room} side={top.side}>
      for index, length in seams.lengths(survey.kitchen, top) if index > 0 key index {
        <path class="seam" d="M {length.x.from} 0 V {counter_depth}">
          <title>"Countertop seam"</title>
        </path>
      }
    </OnWall>
  }
}

// A label stays upright, and shrinks or loses its code to fit a narrow cabinet.
view Tag(box: Frame, room: Room, piece: Piece) {
  body = piece.body.in_room(room, piece.side)
  (number, code) = ("{piece.number}", piece.product.code())
  size =
    min(box.text_size, min(figures.size_to_fit(code.size, body.x.size()), body.y.size() * 2 / 5))

  <g class="tag" transform="translate({body.x.middle()} {body.y.middle()})" font-size={size}>
    if box.shortens(size) {
      alone = min(box.size_to_fit(number, body.x.size()), body.y.size() * 5 / 6)
      <text class="tag-number" font-size={alone}>{number}</text>
    } else {
      <text class="tag-number" y={-size * 11 / 20}>{number}</text>
      <text class="tag-code" y={size * 11 / 20}>{code}</text>
    }
  </g>
}

view Markers(survey: Survey, tier: Tier, size: Int) {
  for index, jam in survey.first_contacts() key index {
    <g
      class="marker"
      class.elsewhere={survey.piece(jam.collision.mover)?.tier() != tier}
      transform="translate({jam.at.0} {jam.at.1})"
    >
      <circle r={size * 3 / 4}/>
      <text>{letter(index)}</text>
    </g>
  }
}
