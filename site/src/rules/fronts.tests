// The door check and its slow model both take their fronts from here, so these are worked by hand.
import ./catalog { Kind }
import ./inches { figure }
import ./pieces

// Returns how each front opens, and the heights that it's between.
fn described(kind: Kind) -> Text {
  pieces.alone(kind.product(kind.usual), :bar).fronts
    .map(front => {
      how: Text = match front.motion {
        :swings(hinge) => hinge.name
        :slides(travel) => "slides {figure(travel)} at"
        :drops => "drops"
        :fixed => "fixed"
      }

      "{how} {figure(front.panel.z.from - 1)}-{figure(front.panel.z.to + 1)}"
    })
    .join(", ")
}

test described {
  :door_base   => "slides 21 at 28½-34½, left 4½-28½"
  :drawer_base => "slides 21 at 28½-34½, slides 21 at 16½-28½, slides 21 at 4½-16½"
  :sink_base   => "fixed 28½-34½, left 4½-28½, right 4½-28½"
  :trash_base  => "slides 21 at 4½-34½"
  :dishwasher  => "drops 4½-34½"
  :range       => "fixed 30-36, drops 7-30, slides 18 at 1-7"
  :fridge      => "left 26-70, right 26-70, slides 21 at 2-26"
  :hood        => ""
  :wall        => "left 54-84"
  :glass_wall  => "left 54-84, right 54-84"
  :over_fridge => "left 72-84, right 72-84"
  :pantry      => "left 54-84, left 4½-54"
  :base_susan  => "fixed 4½-34½"
  :base_blind  => "right 4½-34½"
  :wall_susan  => "fixed 54-84"
  :wall_blind  => "right 54-84"
}

// Returns how far a piece stands out from its wall while it's shut.
fn projection(kind: Kind, handle: Handle) -> Text {
  piece = pieces.alone(kind.product(kind.usual), handle)
  figure(piece.fronts.filter_map(front => front.handle?.y.to).max() else piece.body.y.to)
}

test projection {
  :door_base, :edge   => "25¼"
  :door_base, :knob   => "25¾"
  :door_base, :bar    => "26¼"
  :door_base, :chunky => "26¾"
  :wall, :bar         => "14¼"
  :over_fridge, :bar  => "26¼"
  :dishwasher, :edge  => "26¾"
  :range, :edge       => "28¾"
  :fridge, :edge      => "33½"
  :hood, :bar         => "20"
}

test "at each height, a piece's fronts fill its width, and each that opens has a handle" {
  kind = each(Kind.all.filter(it => it.group != :corner))
  for size in kind.sizes {
    all = pieces.alone(kind.product(size), :chunky).fronts
    for front in all {
      level = all.filter(it => it.panel.z == front.panel.z)
      expect level.sum(it => it.panel.x.size() + 2) == size * inch
      expect all.count(it => it.panel.overlaps(front.panel)) == 1

      // A range's bottom drawer is pulled by its edge.
      is_bare = front.motion == :fixed or (kind == :range and front.motion != :drops)
      expect (front.handle is none) == is_bare
    }
  }
}

test "a blind cabinet's door is at the end that's out of the corner" {
  (hinge, from, to) = each((Hand.left, 27, 45), (Hand.right, 0, 18))
  door = pieces.alone(Kind.base_blind.product(45, hinge: hinge), :bar).fronts[0]
  expect door.panel.x == Extent(from * inch + 1, to * inch - 1)
}
