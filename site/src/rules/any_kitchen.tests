// Builds kitchens by the steps that a person can take, and holds each to the brief's three rules.
import json
import ./catalog { Hand, Kind, Tier }
import ./collisions
import ./countertops
import ./helpers { crowded }
import ./kitchen { Handle, Kitchen }
import ./order
import ./pieces
import ./placing
import ./proposals
import ./room { Corner, OpeningKind, Room, Shape, Side }
import ./saved
import ./space { Block }
import ./spans
import ./survey { Survey }

// Small rooms fill up and collide in a few steps.
type Length = Int where room.shortest_wall <= it <= 1200

type Step =
  | add(Kind, size: u8, Hand, Side)
  | drop(Kind, size: u8, Side, middle: u8)
  | resize(Side, Length)
  | reshape(Shape)
  | corner(Hand, Tier, Corner)
  | opening(Side, OpeningKind)

fn after(step: Step, before: Kitchen) -> Kitchen? {
  var measured = copy before.room
  match step {
    :add(kind, size, hinge, side) =>
      return placing.add(before, kind.product(stock(kind, size), hinge: hinge), [side])?.kitchen
    :drop(kind, size, side, middle) => return placing.drop_or_replace(
      before,
      kind.product(stock(kind, size)),
      side,
      Int(middle) * 5,
    )?.kitchen
    :resize(side, length) => measured.wall(side).resize(length)
    :reshape(shape) => measured.shape = shape
    :corner(hand, tier, choice) => measured.chosen_corner(hand, tier) = choice
    :opening(side, kind) => measured.wall(side).add_opening(kind)
  }

  placing.refit(before, measured)
}

fn stock(kind: Kind, size: u8) -> Int { kind.sizes[Int(size) % kind.sizes.size] }

// Starts from an empty room, or from a crowded one if there's a seed.
fn built(seed: u32?, steps: [Step]) -> Kitchen {
  var current = seed.map(crowded) else Kitchen(Room { shape: :u })
  for step in steps {
    if after(step, current) is some(next) { current = next }
  }

  current
}

fn sinks(design: Kitchen) -> List<Block> {
  pieces.of(design)
    .filter(it => it.product.kind == :sink_base)
    .map(it => it.body.in_room(design.room, it.side))
}

test "each wall adds up, each cabinet is ordered, and it all reads back" (
  seed: u32?,
  steps: List<Step>,
) {
  design = built(seed, steps)
  var codes = List<Text>()
  for tier in Tier.all {
    codes.extend(Hand.all.filter_map(hand => design.room.corner_product(hand, tier)?.code()))
    for side in design.room.shape.sides {
      codes.extend(design.row(side, tier).units.map(it => it.product.code()))
      expect spans.along(design, side, tier).sum(it => it.width()) == design.room.wall(side).length
    }
  }

  ordered = order.lines(design).flat_map(line => line.numbers.map(_ => line.product.code()))
  expect ordered.sorted() == codes.sorted()
  expect saved.read(json.encode(design)) == design
}

test "each base cabinet is under just one countertop" (seed: u32?, steps: List<Step>) {
  design = built(seed, steps)
  slabs = countertops.of(design).map(top => top.slab().in_room(design.room, top.side))
  expect slabs.all(slab => slabs.count(other => other.overlaps(slab)) == 1)
  for piece in pieces.of(design) {
    body = piece.body.in_room(design.room, piece.side)
    covered = slabs.sum(slab => shared(slab.x, body.x) * shared(slab.y, body.y))
    expect not piece.product.kind.has_countertop() or covered == body.x.size() * body.y.size()
  }
}

fn shared(a: space.Extent, b: space.Extent) -> Int { max(0, min(a.to, b.to) - max(a.from, b.from)) }

test "each fix frees its door and leaves the sinks" (
  seed: u32?,
  steps: List<Step>,
  handle: Handle,
  pick: u8,
) {
  var design = built(seed, steps)
  design.style.handle = handle
  found = collisions.find(design)
  if found.is_empty() { return }
  collision = found[Int(pick) % found.size]
  for proposal in proposals.find(design, collision) {
    expect not Survey(proposal.fix.after).jams.any(jam => jam.collision == collision)
    expect sinks(proposal.fix.after) == sinks(design)
  }
}
