// The figures for what's cut to length, rounded so that tops are still covered and cuts still fit.
import ./countertops { Countertop }
import ./kitchen { Kitchen }
import ./room { Side }
import ./ruler { Reading, Ruler, ticks_per_eighth }
import ./seams { TopLength }
import ./space { Extent }
import ./toe_kicks { Board }

// The figures for a length of countertop or of toe kick: where it goes, and how long it is.
pub data Cut { side: Side, from: Reading, to: Reading, length: Reading }

spec fn is_reading_of(cut: Cut, side: Side, x: Extent, ruler: Ruler) -> Bool {
  cut.side == side
    and (cut.from.length, cut.to.length, cut.length.length) == (x.from, x.to, x.to - x.from)
    and (cut.from.ruler, cut.to.ruler, cut.length.ruler) == (ruler, ruler, ruler)
}

// Reads both ends, and takes the length from those.
fn between_ends(side: Side, x: Extent, ruler: Ruler, lead: Int) -> Cut {
  proved require 0 <= lead < ruler.step

  (from, to) = (ruler.read_ahead(x.from, lead), ruler.read_ahead(x.to, lead))
  Cut { side, from, to, length: ruler.reading(x.size(), to.marks - from.marks) }
}

// A cut is rounded down if the board would otherwise be too short.
pub fn of_board(board: Board, ruler: Ruler) -> List<Cut> {
  claim result.size == board.lengths.size
  claim every i, kick in board.lengths { is_reading_of(result[i], kick.side, kick.x, ruler) }

  // As they're written, the cuts fit in 96 inches with an eighth between each two.
  claim result.sum(cut => cut.length.marks) * ruler.step + (result.size - 1) * ticks_per_eighth
    <= 96 * 8 * ticks_per_eighth

  var found = board.lengths.map(kick => between_ends(kick.side, kick.x, ruler, ruler.halfway()))
  rein_in(edit found, 1, board.spare() * ticks_per_eighth, _ => true)
  proof error_is_difference(found, ruler)
  prove found.sum(cut => cut.length.length) == board.lengths.sum(kick => kick.x.size())
  found
}

// Rounds lengths the other way until, in all, they're at most `slack` ticks too long. With a `sign`
// of -1, that's too short. Those that are free go first, and then those that are furthest out.
fn rein_in(edit cuts: List<Cut>, sign: Int, slack: Int, is_free: fn(Cut) -> Bool) {
  proved require (sign == 1 or sign == -1) and slack >= 0
  claim sign * error_of(cuts) <= slack
  claim cuts.size == old cuts.size and every i, was in old cuts { is_same_cut(cuts[i], was) }

  // It doesn't overshoot by as much as a mark.
  claim error_of(cuts) == old error_of(cuts)
    or any it in cuts { sign * error_of(cuts) > slack - it.length.ruler.step }

  while sign * error_of(cuts) > slack {
    prove any cut in cuts { sign * cut.length.error() > 0 }
    worst = List.filled_by(cuts.size, i => i).max_by(i => {
      over = sign * cuts[i].length.error()
      (over > 0 and is_free(cuts[i]), over)
    }) else panic("there's no error without a cut")

    cuts[worst].length = cuts[worst].length.turned()
  }
}

spec fn is_same_cut(a: Cut, b: Cut) -> Bool {
  (a.side, a.from, a.to) == (b.side, b.from, b.to)
    and (a.length.ruler, a.length.length) == (b.length.ruler, b.length.length)
}

proof fn error_is_difference(cuts: [Cut], ruler: Ruler) {
  require every cut in cuts { cut.length.ruler == ruler }
  claim error_of(cuts)
    == cuts.sum(cut => cut.length.marks) * ruler.step
      - cuts.sum(cut => cut.length.length) * ticks_per_eighth

  if cuts.size > 0 { error_is_difference(cuts[1..], ruler) }
}

fn error_of(cuts: [Cut]) -> Int { cuts.sum(cut => cut.length.error()) }

// One length of a countertop, with its figures.
pub data TopCut { length: TopLength, cut: Cut }

spec fn is_read_by_its_ends(it: TopCut, ruler: Ruler) -> Bool {
  is_reading_of(it.cut, it.length.side, it.length.x, ruler)
    and it.cut.length.marks == it.cut.to.marks - it.cut.from.marks
}

// Returns every top's lengths, and their total.
pub fn of_tops(kitchen: Kitchen, tops: [Countertop], ruler: Ruler) -> (List<TopCut>, Reading) {
  claim result.0.map(it => it.length) == tops.flat_map(top => seams.lengths(kitchen, top))
  claim every it in result.0 { is_read_by_its_ends(it, ruler) }

  // The total is of the tops' true lengths, and is the sum of the figures too.
  claim result.1.ruler == ruler and result.1.length == tops.sum(top => top.x.size())
  claim result.1.marks == result.0.sum(it => it.cut.length.marks)

  var wholes = tops.map(top => between_ends(top.side, top.x, ruler, ruler.halfway()))

  // A top that reaches the end of its wall should be given as ending there.
  rein_in(
    edit wholes,
    if error_of(wholes) < 0 { -1 } else { 1 },
    ruler.step - 1,
    cut => cut.to.length < kitchen.room.wall(cut.side).length,
  )
  var found = List<TopCut>()
  for i, top in tops {
    invariant found.map(it => it.length) == tops[..i].flat_map(it => seams.lengths(kitchen, it))
    invariant every it in found { is_read_by_its_ends(it, ruler) }
    invariant found.sum(it => it.cut.length.marks) == wholes[..i].sum(it => it.length.marks)

    found.append(of_top(kitchen, top, wholes[i].length))
  }

  proof error_is_difference(wholes, ruler)
  prove wholes.sum(it => it.length.length) == tops.sum(top => top.x.size())
  total = ruler.reading(tops.sum(top => top.x.size()), wholes.sum(it => it.length.marks))
  (found, total)
}

// All of a top's places are rounded alike, in a way that makes it come to `whole`.
fn of_top(kitchen: Kitchen, top: Countertop, whole: Reading) -> List<TopCut> {
  proved require whole.length == top.x.size()
  claim result.map(it => it.length) == seams.lengths(kitchen, top)
  claim every it in result { is_read_by_its_ends(it, whole.ruler) }

  // As they're written, the lengths run without a break or an overlap, and come to the whole.
  claim every i in 1..result.size { result[i].cut.from == result[i - 1].cut.to }
  claim result.sum(it => it.cut.length.marks) == whole.marks

  ruler = whole.ruler
  lead = lead_giving(top.x, whole)
  found = seams.lengths(kitchen, top)
    .map(it => TopCut { length: it, cut: between_ends(it.side, it.x, ruler, lead) })
  proof lengths_reach(found)
  found
}

// Returns a way of rounding that puts two ends `whole` apart. It moves the right one only if it
// must, since that may be the wall's end.
fn lead_giving(x: Extent, whole: Reading) -> Int {
  proved require whole.length == x.to - x.from
  claim is_lead_giving(result, x, whole)

  ruler = whole.ruler
  var leads = List<Int>()
  proof can_be_read_as(x, whole)
  for lead in 0..ruler.step {
    invariant every it in leads { is_lead_giving(it, x, whole) }
    invariant lead <= lead_for(x, whole) or not leads.is_empty()

    apart = ruler.read_ahead(x.to, lead).marks - ruler.read_ahead(x.from, lead).marks
    if apart == whole.marks { leads.push(lead) }
  }

  // So the panic can't be reached.
  prove not leads.is_empty()
  leads.min_by(it => (ruler.read_ahead(x.to, it) != ruler.read(x.to), (it - ruler.halfway()).abs()))
    else panic("some lead gives each rounding")
}

spec fn is_lead_giving(lead: Int, x: Extent, whole: Reading) -> Bool {
  step = whole.ruler.step
  0 <= lead < step
    and (x.to * ticks_per_eighth + lead).floor_div(step)
        - (x.from * ticks_per_eighth + lead).floor_div(step)
      == whole.marks
}

// If it starts right on a mark, a length is rounded down. If it starts just short of one, up.
spec fn lead_for(x: Extent, whole: Reading) -> Int {
  is_up = whole.marks * whole.ruler.step > whole.length * ticks_per_eighth
  (-x.from * ticks_per_eighth - if is_up { 1 } else { 0 }).floor_mod(whole.ruler.step)
}

proof fn can_be_read_as(x: Extent, whole: Reading) {
  require whole.length == x.to - x.from
  claim is_lead_giving(lead_for(x, whole), x, whole)
}

proof fn lengths_reach(all: [TopCut]) {
  require all.size > 0 and every i in 1..all.size { all[i].cut.from == all[i - 1].cut.to }
  require every it in all { it.cut.length.marks == it.cut.to.marks - it.cut.from.marks }
  claim all.sum(it => it.cut.length.marks) == all[all.size - 1].cut.to.marks - all[0].cut.from.marks

  if all.size > 1 { lengths_reach(all[1..]) }
}
