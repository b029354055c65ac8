// Where the toe kick runs, and how it's cut from boards.
import ./inches { inch }
import ./kitchen { Kitchen }
import ./room { Side }
import ./space { Extent }
import ./spans { Span }

pub const board_length = 96 * inch
const saw_cut = 1

// This is how far the toe kick stands from its wall, so it's where two walls' toe kicks meet.
const out_from_wall = 21 * inch

// An unbroken stretch of toe kick, which may be longer than a board. `x` is along the wall.
data KickStretch { side: Side, x: Extent }

// As much of a stretch as is cut from one board.
pub data KickLength { side: Side, x: Extent }

pub type Board { pub readonly lengths: List<KickLength> }
  // Its lengths fit in 96 inches, with an eighth between each two.
  claim @lengths.sum(length => length.x.to - length.x.from) + @lengths.size - 1 <= 96 * inch
  claim @lengths.size > 0 and every length in @lengths { length.x.from < length.x.to }

// Takes the lengths longest first, each from the first board that has room.
pub fn boards(kitchen: Kitchen) -> List<Board> {
  // Every eighth of each stretch is in one length, and nothing else is cut.
  claim every side: Side {
    every at: Int {
      result.sum(board => times_covered(board.lengths, side, at))
        == times_needed(stretches(kitchen), side, at)
    }
  }

  lengths = lengths_of(stretches(kitchen)).sorted_by(length => -length.x.size())
  var found = List<Board>()
  for done, length in lengths {
    invariant every side: Side {
      every at: Int {
        found.sum(board => times_covered(board.lengths, side, at))
          == times_covered(lengths[..done], side, at)
      }
    }

    match found.find_where(board => board.has_room_for(length)) {
      some(index) => found[index].lengths.push(length)
      none => found.push(Board { lengths: [length] })
    }
  }

  found
}

spec fn times_needed(all: [KickStretch], side: Side, at: Int) -> Int {
  all.count(it => it.side == side and it.x.from <= at < it.x.to)
}

spec fn times_covered(all: [KickLength], side: Side, at: Int) -> Int {
  all.count(it => it.side == side and it.x.from <= at < it.x.to)
}

// Returns how much is left after its last length.
pub fn Board.spare(self) -> Int {
  board_length - @lengths.sum(length => length.x.size()) - (@lengths.size - 1) * saw_cut
}

fn Board.has_room_for(self, next: KickLength) -> Bool { saw_cut + next.x.size() <= @spare() }

// A stretch that's longer than a board is whole boards, and then a remainder.
fn lengths_of(all: [KickStretch]) -> List<KickLength> {
  claim every length in result { 0 < length.x.to - length.x.from <= board_length }
  claim every side: Side {
    every at: Int {
      times_covered(result, side, at) == times_needed(all, side, at)
    }
  }

  var found = List<KickLength>()
  for done, stretch in all {
    var from = stretch.x.from
    while from < stretch.x.to {
      invariant stretch.x.from <= from <= max(stretch.x.from, stretch.x.to)
      invariant every side: Side {
        every at: Int {
          times_covered(found, side, at)
            == times_needed(all[..done], side, at)
              + if stretch.side == side and stretch.x.from <= at < from { 1 } else { 0 }
        }
      }

      to = min(from + board_length, stretch.x.to)
      found.push(KickLength { side: stretch.side, x: Extent(from, to) })
      from = to
    }
  }

  found
}

// These go from left to right round the room.
fn stretches(kitchen: Kitchen) -> List<KickStretch> {
  kitchen.room.shape.sides.flat_map(side => along(kitchen, side).map(x => KickStretch { side, x }))
}

fn along(kitchen: Kitchen, side: Side) -> List<Extent> {
  var found = List<Extent>()
  for span in spans.along(kitchen, side, :base) {
    if not has_toe_kick(kitchen, side, span) { continue }
    if found.last()?.to == span.from {
      found[found.size - 1].to = span.to
    } else {
      found.push(Extent(span.from, span.to))
    }
  }

  (room, bounds) = (kitchen.room, kitchen.row(side, :base).bounds)
  for edit x in found {
    if room.corner_at(side, :left) is not none and x.from <= bounds.from { x.from = out_from_wall }
    if room.corner_at(side, :right) is not none and x.to >= bounds.to {
      x.to = room.wall(side).length - out_from_wall
    }
  }

  found
}

fn has_toe_kick(kitchen: Kitchen, side: Side, span: Span) -> Bool {
  match span.content {
    :unit(_, product) => product.kind.group != :appliance
    :corner(hand) => match kitchen.room.corner(hand, :base) {
      :susan => true
      :blind => side == :back
      :closed => false
    }
    :filler(_) => true
    :panel(_) | :open | :blocked(_) => false
  }
}
