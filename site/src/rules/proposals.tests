import ./helpers { along_wall, crowded, dishwasher_run, unit_at }
import ./inches { figure, inch }
import ./room { Room, Wall }
import ./samples { furnished, unit }

fn described(proposal: Proposal) -> Text {
  after = proposal.fix.after
  match proposal.remedy {
    :wider_filler(slot, gap) => "{figure(gap.width())} beside {code_at(after, slot)}"
    :narrower_cabinet(slot, gap) => "{code_at(after, slot)} and {figure(gap.width())}"
    :other_hinge(slot) => code_at(after, slot)
  }
}

fn code_at(kitchen: Kitchen, slot: Slot) -> Text {
  kitchen.unit(slot)?.product.code() else "nothing"
}

fn remedies(kitchen: Kitchen) -> List<Text> {
  collisions.find(kitchen).map(collision => find(kitchen, collision).map(described).join(", or "))
}

test "a door that hits a wall has all three remedies" {
  // The handle needs 1⅜ inches, which rounds up to 1½, and then there's ¼ to spare.
  expect remedies(along_wall("60", [unit(:door_base, 18, 0)]))
    == ["1¾ beside B18L, or B15L and 3, or B18R"]
}

test "a cabinet that's against the sink has to get narrower" {
  kitchen = along_wall("90", [unit(:door_base, 18, 0), unit(:sink_base, 30, 18)])
  expect remedies(kitchen) == ["B15L and 3, or B18R"]
}

test "an appliance borrows its filler from the cabinet behind it" {
  kitchen =
    along_wall("90", [unit(:sink_base, 30, 3), unit(:drawer_base, 21, 33), unit(:fridge, 36, 54)])
  expect remedies(kitchen) == ["DB18 and 3"]
  after = find(kitchen, collisions.find(kitchen)[0])[0].fix.after
  expect after.row(:back, :base).units
    == [unit(:sink_base, 30, 3), unit(:drawer_base, 18, 33), unit(:fridge, 36, 51)]
}

test "a cabinet beyond an open gap isn't narrowed for nothing" {
  expect remedies(along_wall("120", [unit(:fridge, 36, 0), unit(:door_base, 24, 60)]))
    == ["2¾ beside REF36"]
}

test "the cabinet over a refrigerator moves with it" {
  kitchen = along_wall("90", [unit(:fridge, 36, 0), unit(:over_fridge, 36, 0)])
  fix = find(kitchen, collisions.find(kitchen)[0])[0].fix
  expect fix.after.row(:back, :upper).units[0].at == 22
  expect fix.others_cleared() == 1
}

test "there's no remedy if only moving the sink would do" {
  expect remedies(along_wall("60", [unit(:sink_base, 30, 0)])) == [""]
}

test "each sample can be cleared by taking the first proposal again and again" {
  var kitchen = each(samples.family_u(), samples.apartment_l())
  expect not collisions.find(kitchen).is_empty()
  while collisions.find(kitchen).first() is some(collision) {
    expect remedies(kitchen).all(text => not text.is_empty())
    kitchen = find(kitchen, collision)[0].fix.after
  }
}

type Inches = Int where 0 <= it <= 120

test "no proposal moves a sink or leaves its collision" (
  drops: List<(Side, catalog.Kind, Inches)>,
) {
  room = Room { shape: :u, back: Wall { length: 120 * inch } }
  var kitchen = furnished(room, back: [unit(:drawer_base, 21, 24), unit(:sink_base, 30, 45)])
  for (side, kind, at) in drops[..min(drops.size, 5)] {
    row = kitchen.row(side, kind.tier)
    (next, _) = row.adding(unit(kind, kind.usual, at), row.bounds) else continue
    kitchen = kitchen.with_row(side, kind.tier, next)
  }

  collision = collisions.find(kitchen).last() else return
  for proposal in find(kitchen, collision) {
    expect not collision.happens_in(proposal.fix.after)
    expect sinks(proposal.fix.after) == sinks(kitchen)
  }
}

fn sinks(kitchen: Kitchen) -> List<pieces.Piece> {
  pieces.of(kitchen).filter(it => it.product.kind == :sink_base)
}

test "no fix is lost for being wrongly described" (seed: u32, pick: u8) {
  kitchen = each(crowded(seed), dishwasher_run(seed))
  found = collisions.find(kitchen)
  if found.is_empty() { return }
  collision = found[Int(pick) % found.size]
  ideas = retreats(kitchen, collision).flat_map(way => [
    widen_filler(Survey(kitchen), collision, way),
    narrow_cabinet(Survey(kitchen), collision, way),
  ])
  for candidate in ideas + [swap_hinge(kitchen, collision)] {
    idea = candidate else continue
    fix = Fix.checked(collision, kitchen, idea.after) else continue
    expect Proposal.checked(idea.remedy, fix) is not none
  }
}

test "a wider filler is no fix if its countertop stays in the way" {
  kitchen = furnished(
    Room { shape: :left_l, left: Wall { length: 63 * inch, open_ends: [:left] } },
    left: [unit(:sink_base, 24, 0), unit(:pantry, 15, 24)],
    back: [unit(:drawer_base, 18, 27)],
  )

  // It takes an open gap, which has no countertop.
  expect remedies(kitchen) == ["9¼ beside DB18, or DB15 and 9¼"]
}

test "a filler isn't paid for with more of a doorway" {
  (doorway_at, expected) = each((39, "2¾ beside REF36"), (35, ""))
  kitchen = along_wall("144", [unit(:fridge, 36, 0)], openings: [samples.doorway(doorway_at, 36)])
  expect remedies(kitchen) == [expected]
}

test "one door isn't freed by pushing another harder against its wall" {
  kitchen = along_wall("62", [
    unit(:door_base, 18, 1),
    unit(:dishwasher, 24, 19),
    unit(:door_base, 18, 43, hinge: :right),
  ])
  expect remedies(kitchen) == ["B15L and 4, or B18R", "B15R and 4, or B18L"]
}

test "a door isn't freed from the wall to hit what only its drawer hit before" {
  room = Room { shape: :galley, back: Wall { length: 66 * inch } }
  kitchen = furnished(room, left: [unit(:door_base, 36, 0)], right: [unit(:drawer_base, 12, 88)])
  at_wall = collisions.find(kitchen).filter(it => it.target == :wall)
  expect at_wall.map(it => find(kitchen, it).map(described)) == [["B33 and 3"]]
}

test "a cabinet over a refrigerator can have a filler of its own" {
  kitchen = along_wall("90", [unit(:fridge, 30, 0, hinge: :right), unit(:over_fridge, 30, 0)])
  expect remedies(kitchen) == ["1¾ beside WR3012, or WR2412 and 6"]
}

test "a dishwasher can slide away from a corner, and its new panel isn't counted in the gap" {
  // It has to get past a refrigerator's handles, which reach 33½ inches out.
  (at, expected) = each(("27", "9 beside DW24"), ("32⅞", "9⅛ beside DW24"))
  kitchen = furnished(Room { shape: :left_l }, left: [unit(:fridge, 36, 42)], back: [
    unit_at(:dishwasher, 24, at),
  ])
  collision = collisions.find(kitchen)
      .first_where(it => kitchen.product(it.mover)?.kind == :dishwasher)
    else panic("it hits the refrigerator")
  expect find(kitchen, collision).map(described) == [expected]
}

test "a fix can bring a panel and its top right to an open end" {
  units = [unit(:door_base, 18, 0), unit(:drawer_base, 18, 18), unit(:dishwasher, 24, 36)]
  kitchen = along_wall("62½", units, open_ends: [:right])
  after = Survey(find(kitchen, collisions.find(kitchen)[0])[0].fix.after)
  expect after.panels.map(it => figure(it.x.to)) == ["62½"]
  expect after.countertops.map(it => figure(it.x.to)) == ["62½"]
}
