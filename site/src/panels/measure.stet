// Where the room's shape, walls, windows and plumbing are entered.
import icons { Icon }
import ../rules/catalog { Hand, Tier }
import ../rules/inches { inch }
import ../rules/room {
  Corner, Opening, OpeningKind, Room, Shape, Side, ceiling, has_corner, shortest_end_wall,
  shortest_wall,
}
import ../rules/row { longest_wall }
import ../state/design { remeasure }
import ./length_field { LengthField }

const smallest_opening = 6 * inch

pub view Measure() {
  room = design.kitchen.room

  <div class="shapes" role="group" aria-label="Shape of the room">
    for shape in Shape.all {
      <ShapeButton shape={shape} is_chosen={room.shape == shape}/>
    }
  </div>
  <p class="muted">
    "Measure each wall from its left end, as you face it. Include the trim of windows and doorways."
  </p>
  if room.shape == :galley {
    <LengthField
      label="Distance between the walls"
      name="Distance between the walls"
      length={room.back.length}
      least={shortest_wall}
      most={longest_wall}
      on.measure={design.resize_wall(:back, value)}
    />
  }
  for side in room.shape.sides { <WallFields room={room} side={side}/> }
  for hand in Hand.all if has_corner(room.shape, hand) {
    <section class="part">
      <h3>
        if hand == :left { "Left corner" } else { "Right corner" }
      </h3>
      <div class="pair">
        for tier in Tier.all { <CornerField hand={hand} tier={tier}/> }
      </div>
    </section>
  }
}

view ShapeButton(shape: Shape, is_chosen: Bool) {
  <button class="plain tile" aria-pressed={is_chosen} on.click={remeasure(it => it.shape = shape)}>
    <svg viewBox="0 0 28 22" aria-hidden="true">
      for side in shape.sides {
        <rect
          x={if side == :right { 21 } else { 0 }}
          width={if side == :back { 28 } else { 7 }}
          height={if side == :back { 7 } else { 22 }}
        />
      }
    </svg>
    {shape.label}
  </button>
}

view WallFields(room: Room, side: Side) {
  wall = room.wall(side)

  <section class="part">
    <h3>{side.label}</h3>
    <LengthField
      label="Length"
      name="{side.label} length"
      length={wall.length}
      least={shortest_wall}
      most={longest_wall}
      on.measure={design.resize_wall(side, value)}
    />
    for end in Hand.all if room.corner_at(side, end) is none {
      <label>
        <input
          type="checkbox"
          aria-label="{side.label}: the {end.name} end meets a wall"
          checked={room.ends_at_wall(side, end)}
          on.change={remeasure(it => it.wall(side).set_open(end, not checked))}
        />
        "The {end.name} end meets a wall"
      </label>
      if room.ends_at_wall(side, end) {
        <LengthField
          label="That wall's length, out into the room"
          name="{side.label}: length of the wall at the {end.name} end"
          length={wall.end_length(end)}
          least={shortest_end_wall}
          most={longest_wall}
          is_optional={true}
          on.measure={remeasure(it => it.wall(side).measure_end(end, value))}
          on.clear={remeasure(it => it.wall(side).measure_end(end, none))}
        />
      }
    }
    for index, opening in wall.openings key index {
      <OpeningFields side={side} index={index} opening={opening} wall_length={wall.length}/>
    }
    if wall.plumbing is some(drain) {
      <Fixture
        title="Plumbing"
        name="{side.label} plumbing"
        on.remove={remeasure(it => it.wall(side).plumbing = none)}
      >
        <LengthField
          label="Drain from left"
          name="{side.label} drain from left"
          length={drain}
          most={wall.length}
          on.measure={remeasure(it => it.wall(side).plumbing = value)}
        />
      </Fixture>
    }
    <div class="row additions">
      for kind in OpeningKind.all {
        <button
          class="small"
          aria-label="Add a {kind.name} to the {side.name} wall"
          on.click={remeasure(it => it.wall(side).add_opening(kind))}
        >
          "+ {kind.label}"
        </button>
      }
      if wall.plumbing is none {
        <button
          class="small"
          aria-label="Add plumbing to the {side.name} wall"
          on.click={remeasure(it => it.wall(side).plumbing = wall.length / 2)}
        >
          "+ Plumbing"
        </button>
      }
    </div>
  </section>
}

view OpeningFields(side: Side, index: Size, opening: Opening, wall_length: Int) {
  fn set(changed: Opening) { remeasure(it => it.wall(side).openings[index] = changed) }

  name = "{side.label} {opening.kind.name} {index + 1}"

  <Fixture
    title={opening.kind.label}
    name={name}
    on.remove={remeasure(it => { _ = it.wall(side).openings.remove(index) })}
  >
    <LengthField
      label="From left"
      name="{name} from left"
      length={opening.at}
      most={wall_length - opening.width}
      on.measure={set(Opening { ..opening, at: value })}
    />
    <LengthField
      label="Width"
      name="{name} width"
      length={opening.width}
      least={smallest_opening}
      most={wall_length - opening.at}
      on.measure={set(Opening { ..opening, width: value })}
    />
    if opening.kind == :window {
      <LengthField
        label="Floor to sill"
        name="{name} floor to sill"
        length={opening.sill}
        most={opening.top - smallest_opening}
        on.measure={set(Opening { ..opening, sill: value })}
      />
      <LengthField
        label="Floor to top"
        name="{name} floor to top"
        length={opening.top}
        least={opening.sill + smallest_opening}
        most={ceiling}
        on.measure={set(Opening { ..opening, top: value })}
      />
    }
  </Fixture>
}

view Fixture(title: Str, name: Str, children: view(), on.remove) {
  <div class="fixture">
    <div class="row">
      <h4>{title}</h4>
      <button
        class="ghost icon small end"
        aria-label="Remove {name.lower_ascii()}"
        on.click={on.remove()}
      >
        <Icon name={icons.x}/>
      </button>
    </div>
    <div class="pair">children()</div>
  </div>
}

pub view CornerField(hand: Hand, tier: Tier) {
  room = design.kitchen.room

  <label>
    {tier.label}
    <select
      aria-label="{tier.label}, {hand.name} corner"
      value={room.chosen_corner(hand, tier)}
      on.change={remeasure(it => it.chosen_corner(hand, tier) = value)}
    >
      for corner in Corner.all { <option value={corner.name}>{corner.label}</option> }
    </select>
    if room.corner(hand, tier) != room.chosen_corner(hand, tier) {
      <small class="danger">"The back wall is too short, so it's closed off."</small>
    }
  </label>
}
