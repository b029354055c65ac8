// The figures for what's cut to length, rounded so that tops are still covered and cuts still fit.
import ./countertops { Countertop }
import ./kitchen { Kitchen }
import ./room { Side }
import ./ruler { Reading, Ruler, ticks_per_eighth }
import ./seams
import ./space { Extent }
import ./toe_kicks { Board }

// Where something goes along a wall, and how long it is.
pub data Cut { side: Side, from: Reading, to: Reading, length: Reading }

spec fn is_reading_of(cut: Cut, side: Side, x: Extent, ruler: Ruler) -> Bool {
  cut.side == side
    and (cut.from.length, cut.to.length, cut.length.length) == (x.from, x.to, x.to - x.from)
    and (cut.from.ruler, cut.to.ruler, cut.length.ruler) == (ruler, ruler, ruler)
}

// Reads both ends, and takes the length from those.
fn between_ends(side: Side, x: Extent, ruler: Ruler, lead: Int) -> Cut {
  proved require 0 <= lead < ruler.step

  (from, to) = (ruler.read_ahead(x.from, lead), ruler.read_ahead(x.to, lead))
  Cut { side, from, to, length: ruler.reading(x.size(), to.marks - from.marks) }
}

// A cut is rounded down if the board would otherwise be too short.
pub fn of_board(board: Board, ruler: Ruler) -> List<Cut> {
  claim result.size == board.cuts.size
  claim every i, kick in board.cuts { is_reading_of(result[i], kick.side, kick.x, ruler) }

  // As they're written, the cuts fit in 96 inches with an eighth between each two.
  claim result.sum(cut => cut.length.marks) * ruler.step + (result.size - 1) * ticks_per_eighth
    <= 96 * 8 * ticks_per_eighth

  var found = board.cuts.map(kick => between_ends(kick.side, kick.x, ruler, ruler.halfway()))
  rein_in(edit found, 1, board.spare() * ticks_per_eighth)
  found
}

// Rounds lengths the other way until, in all, they're at most `slack` ticks too long. With a `sign`
// of -1, that's too short.
fn rein_in(edit cuts: List<Cut>, sign: Int, slack: Int) {
  while sign * error_of(cuts) > slack {
    worst = List.filled_by(cuts.size, i => i).max_by(i => sign * cuts[i].length.error())
      else panic("there's no error without a cut")
    cuts[worst].length = cuts[worst].length.turned()
  }
}

fn error_of(cuts: [Cut]) -> Int { cuts.sum(cut => cut.length.error()) }

// One length of a countertop.
pub data Length { top: Countertop, cut: Cut }

// Returns every top's lengths, and their total.
pub fn of_tops(kitchen: Kitchen, tops: [Countertop], ruler: Ruler) -> (List<Length>, Reading) {
  claim result.0.map(it => it.top) == tops.flat_map(top => seams.lengths(kitchen, top))
  claim every it in result.0 {
    is_reading_of(it.cut, it.top.side, it.top.x, ruler)
      and it.cut.length.marks == it.cut.to.marks - it.cut.from.marks
  }

  // The total is of the tops' true lengths, and is the sum of the figures too.
  claim result.1.ruler == ruler and result.1.length == tops.sum(top => top.x.size())
  claim result.1.marks == result.0.sum(it => it.cut.length.marks)

  var wholes = tops.map(top => between_ends(top.side, top.x, ruler, ruler.halfway()))
  rein_in(edit wholes, if error_of(wholes) < 0 { -1 } else { 1 }, ruler.step - 1)
  var found = List<Length>()
  for i, top in tops { found.append(of_top(kitchen, top, wholes[i].length)) }
  total = ruler.reading(tops.sum(top => top.x.size()), wholes.sum(it => it.length.marks))
  (found, total)
}

// All of a top's places are rounded alike, as near to the usual way as makes it come to `whole`.
fn of_top(kitchen: Kitchen, top: Countertop, whole: Reading) -> List<Length> {
  proved require whole.length == top.x.size()

  // As they're written, the lengths run without a break or an overlap, and come to the whole.
  claim every i in 1..result.size { result[i].cut.from == result[i - 1].cut.to }
  claim result.sum(it => it.cut.length.marks) == whole.marks

  ruler = whole.ruler
  lead = List
      .filled_by(ruler.step, i => i)
      .filter(it => between_ends(top.side, top.x, ruler, it).length == whole)
      .min_by(it => (it - ruler.halfway()).abs())
    else panic("a length is rounded up from some places on a ruler, and down from the others")
  seams.lengths(kitchen, top)
    .map(it => Length { top: it, cut: between_ends(it.side, it.x, ruler, lead) })
}
