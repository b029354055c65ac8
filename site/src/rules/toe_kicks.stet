// Where the toe kick runs, and how it's cut from boards.
import ./inches { inch }
import ./kitchen { Kitchen }
import ./room { Side }
import ./space { Extent }
import ./spans { Span }

pub const board_length = 96 * inch
const saw_cut = 1

// This is how far the toe kick stands from its wall, so it's where two walls' toe kicks meet.
const out_from_wall = 21 * inch

// Some toe kick, which is either a whole stretch or one cut of it. `x` is along the wall.
pub data Kick { side: Side, x: Extent }

pub type Board { pub readonly cuts: List<Kick> }
  // Its cuts fit in 96 inches, with an eighth between each two.
  claim @cuts.sum(cut => cut.x.to - cut.x.from) + @cuts.size - 1 <= 96 * inch
  claim @cuts.size > 0 and every cut in @cuts { cut.x.from < cut.x.to }

// Takes the cuts longest first, each from the first board that has room.
pub fn boards(kitchen: Kitchen) -> List<Board> {
  // Every eighth of each stretch is in one cut, and nothing else is cut.
  claim every side: Side {
    every at: Int {
      result.sum(board => times_covered(board.cuts, side, at))
        == times_covered(stretches(kitchen), side, at)
    }
  }

  cuts = cuts_of(stretches(kitchen)).sorted_by(cut => -cut.x.size())
  var found = List<Board>()
  for done, cut in cuts {
    invariant every side: Side {
      every at: Int {
        found.sum(board => times_covered(board.cuts, side, at))
          == times_covered(cuts[..done], side, at)
      }
    }

    match found.find_where(board => board.has_room_for(cut)) {
      some(index) => found[index].cuts.push(cut)
      none => found.push(Board { cuts: [cut] })
    }
  }

  found
}

spec fn times_covered(kicks: [Kick], side: Side, at: Int) -> Int {
  kicks.count(kick => kick.side == side and kick.x.from <= at < kick.x.to)
}

// Returns how much is left after its last cut.
pub fn Board.spare(self) -> Int {
  board_length - @cuts.sum(cut => cut.x.size()) - (@cuts.size - 1) * saw_cut
}

fn Board.has_room_for(self, next: Kick) -> Bool { saw_cut + next.x.size() <= @spare() }

// A stretch that's longer than a board is whole boards, and then a remainder.
fn cuts_of(all: [Kick]) -> List<Kick> {
  claim every cut in result { 0 < cut.x.to - cut.x.from <= board_length }
  claim every side: Side {
    every at: Int {
      times_covered(result, side, at) == times_covered(all, side, at)
    }
  }

  var found = List<Kick>()
  for done, stretch in all {
    var from = stretch.x.from
    while from < stretch.x.to {
      invariant stretch.x.from <= from <= max(stretch.x.from, stretch.x.to)
      invariant every side: Side {
        every at: Int {
          times_covered(found, side, at)
            == times_covered(all[..done], side, at)
              + if stretch.side == side and stretch.x.from <= at < from { 1 } else { 0 }
        }
      }

      to = min(from + board_length, stretch.x.to)
      found.push(Kick { side: stretch.side, x: Extent(from, to) })
      from = to
    }
  }

  found
}

// These go from left to right round the room.
fn stretches(kitchen: Kitchen) -> List<Kick> {
  kitchen.room.shape.sides.flat_map(side => along(kitchen, side).map(x => Kick { side, x }))
}

fn along(kitchen: Kitchen, side: Side) -> List<Extent> {
  var found = List<Extent>()
  for span in spans.along(kitchen, side, :base) {
    if not has_toe_kick(kitchen, side, span) { continue }
    if found.last()?.to == span.from {
      found[found.size - 1].to = span.to
    } else {
      found.push(Extent(span.from, span.to))
    }
  }

  (room, bounds) = (kitchen.room, kitchen.row(side, :base).bounds)
  for edit x in found {
    if room.corner_at(side, :left) is not none and x.from <= bounds.from { x.from = out_from_wall }
    if room.corner_at(side, :right) is not none and x.to >= bounds.to {
      x.to = room.wall(side).length - out_from_wall
    }
  }

  found
}

fn has_toe_kick(kitchen: Kitchen, side: Side, span: Span) -> Bool {
  match span.content {
    :unit(_, product) => product.kind.group != :appliance
    :corner(hand) => match kitchen.room.corner(hand, :base) {
      :susan => true
      :blind => side == :back
      :closed => false
    }
    :filler(_) => true
    :panel(_) | :open | :blocked(_) => false
  }
}
