import random
import ./catalog { Kind }
import ./helpers { along_wall }
import ./inches { figure }
import ./pieces
import ./room { Corner, Corners, Room, Side, Wall }
import ./samples { furnished, unit }

fn described(kitchen: Kitchen) -> List<Text> {
  countertops.of(kitchen)
    .flat_map(top => lengths(kitchen, top))
    .map(it => "{figure(it.x.size())}{" sink".repeat(it.cutouts)}")
}

test "the sample's back top is split past its dishwasher" {
  expect described(samples.family_u()) == ["31½", "108 sink", "44", "21½", "27"]
}

test "a top over 120 inches gets the longest shortest length, and then the leftmost seam" {
  (length, shift, expected) = each<(Str, Int, List<Text>)>(
    ("120", 0, ["120 sink"]),
    ("120⅛", 0, ["96 sink", "24⅛"]),
    ("144", 0, ["96 sink", "25"]),
    ("126", 3, ["27", "99 sink"]),
  )
  units = [0, 24, 48, 72, 96].map(
    at => unit(if at == 48 { :sink_base } else { :drawer_base }, 24, at + shift)
  )
  expect described(along_wall(length, units)) == expected
}

test "a top stays whole if it could only be split at a sink base" {
  expect described(along_wall("132", [3, 45, 87].map(at => unit(:sink_base, 42, at))))
    == ["132 sink sink sink"]
}

test "a top takes three lengths, the middle one of just 120 inches" {
  units = [
    unit(:drawer_base, 24, 0), unit(:dishwasher, 24, 24), unit(:sink_base, 30, 48),
    unit(:dishwasher, 24, 78), unit(:sink_base, 24, 102),
  ] + [126, 144, 162, 180, 198, 216, 234].map(at => unit(:drawer_base, 18, at))
  expect described(along_wall("252", units)) == ["24", "120 sink sink", "108"]
}

// Returns a U whose back wall is up to 30 feet long, and has one top from end to end.
fn long_run(seed: u32) -> Kitchen {
  var rng = random.new(seed), units = List<Unit>()
  corners = [0, 1].map(_ => Corners { base: Corner.all[rng.below(3)] })
  var measured = Room { shape: :u, left_corner: corners[0], right_corner: corners[1] }
  var edge: Int = measured.bounds(:back, :base).from
  for _ in 0..3 + rng.below(7) {
    kind = [Kind.door_base, :drawer_base, :sink_base, :dishwasher][rng.below(4)]
    product =
      kind.product(if rng.chance(0.5) { 24 } else { kind.sizes[rng.below(kind.sizes.size)] })
    units.push(Unit { product, at: edge + [0, 0, 0, 3 * inch][rng.below(4)] })
    edge = units[units.size - 1].end()
  }

  measured.back.length += edge - measured.bounds(:back, :base).to
  furnished(measured, back: units)
}

// Lists every way on from the last of some ends, in lengths of at most 120 inches.
fn splits(ends: [Int], places: [Int], to: Int) -> List<List<Int>> {
  from = ends[ends.size - 1]
  if to - from <= 120 * inch { return [ends + [to]] }
  places
    .filter(at => from < at <= from + 120 * inch)
    .flat_map(at => splits(ends + [at], places, to))
}

// Tries every split, and returns the ends of the best one's lengths.
fn slowly(kitchen: Kitchen, top: Countertop) -> List<Int> {
  cabinets = pieces.of(kitchen)
    .filter(it => it.side == top.side and it.tier() == :base and it.product.kind != :dishwasher)
  edges = cabinets.flat_map(it => [it.body.x.from, it.body.x.to])
  at_sinks = cabinets
    .filter(it => it.product.kind == :sink_base)
    .flat_map(it => [it.body.x.from, it.body.x.to])
  all = splits([top.x.from], Set.of(edges).keys().filter(at => not at_sinks.has(at)), top.x.to)
  all.min_by(ends => {
    sizes = List.filled_by(ends.size - 1, i => ends[i + 1] - ends[i])
    (ends.size, -(sizes.min() else 0), ends)
  }) else [top.x.from, top.x.to]
}

test "the split is the best of all that there are, and keeps each sink cutout" (seed: u32) {
  kitchen = long_run(seed)
  sinks = pieces.of(kitchen).filter(it => it.product.kind == :sink_base)
  for top in countertops.of(kitchen) {
    found = lengths(kitchen, top)
    expect [top.x.from] + found.map(it => it.x.to) == slowly(kitchen, top)
    expect found.sum(it => it.cutouts)
      == sinks.count(it => it.side == top.side and it.body.x.overlaps(top.x))
  }
}

test "those runs have tops of one to four lengths, and some that can't be split" {
  found = List
    .filled_by(500, seed => long_run(u32(seed)))
    .flat_map(kitchen => countertops.of(kitchen).map(top => lengths(kitchen, top)))
  expect [1, 2, 3, 4].all(count => found.any(it => it.size == count))
  expect found.any(it => it[0].x.size() > 120 * inch)
}
