import test_tabs { BoundingBox, BrowserTab, css, open_tab, wait }
import ../helpers { is_inside, measured, open_kitchen }
import ../rules/inches { inch }
import ../rules/kitchen { Kitchen }
import ../rules/room { EndLength, Shape, Side, Wall }
import ../rules/samples { furnished, unit, window }

with test_tabs

fn on_floor(tab: BrowserTab, selector: Str) -> List<Text> { measured(tab, selector, ".floor", 144) }

test "things are drawn where they were measured, and a door swings into the room" {
  left = Wall { length: 800, openings: [window(10, 30)], plumbing: 200 }
  tab = open_kitchen(furnished(Room { shape: :u, left }, left: [unit(:trash_base, 18, 55)], right: [
    unit(:door_base, 21, 40),
  ]))
  expect on_floor(tab, ".top") == ["x 0-24, y 27-45", "x 120-144, y 40-61"]
  expect on_floor(tab, ".filler") == ["x 0-24, y 24-27"]
  expect on_floor(tab, ".opening-window")[0].ends_with("y 60-90")

  tab.set_frame_rate(2)
  tab.click("Open every door")
  wait(3s)
  expect on_floor(tab, ".panel") == ["x 45-46, y 27-45", "x 98-99, y 40-61", "x 98-119, y 40-41"]
}

// A mark is on a wall's very face, so this allows a pixel.
fn is_on_drawn_wall(tab: BrowserTab, mark: BoundingBox) -> Bool {
  (x, y) = (mark.x + mark.width / 2.0, mark.y + mark.height / 2.0)
  middle = BoundingBox { x: x - 1.0, y: y - 1.0, width: 2.0, height: 2.0 }
  tab.bounding_boxes(css("#drawing .masonry, #drawing .unmeasured")).any(it => it.overlaps(middle))
}

test "a refrigerator's mark is on the wall that it hits" {
  tab = open_kitchen(furnished(Room { shape: :one_wall }, back: [unit(:fridge, 36, 0)]))
  expect is_on_drawn_wall(tab, tab.bounding_box(css("#drawing .marker circle")))
}

// Each end of each run that meets a wall has a refrigerator against it.
fn with_ends(shape: Shape, length: EndLength?) -> Kitchen {
  wall = Wall { length: 144 * inch, left_end: length, right_end: length }
  walls = Room { shape, left: wall, back: wall, right: wall }
  rows = Side.all.map(
    side => Hand.all
      .filter(end => walls.ends_at_wall(side, end))
      .map(end => unit(:fridge, 36, if end == :left { 0 } else { 108 }))
  )
  furnished(walls, left: rows[0], back: rows[1], right: rows[2])
}

test "every end wall is drawn whole, at the length that's measured, with its marks on it" {
  set_time_limit(180s)
  (shape, ends) = each((Shape.one_wall, 2), (Shape.left_l, 2), (Shape.galley, 4))
  length = each<EndLength?>(none, 60 * inch, 480 * inch)
  tab = open_kitchen(with_ends(shape, length))
  marks = tab.bounding_boxes(css("#drawing .marker circle"))
  expect marks.size == ends and marks.all(mark => is_on_drawn_wall(tab, mark))

  // The masonry starts at the back of the run's own wall, which is 4½ inches thick.
  solid = (length else (34 * inch)) + 4 * inch + 4
  expect tab.count(css("#drawing .masonry[height='{solid}']")) == ends
  expect tab.count(css("#drawing .unmeasured")) == if length is none { ends } else { 0 }
  whole = tab.bounding_box(css("#drawing > svg"))
  for box in tab.bounding_boxes(css("#drawing .masonry")) { expect is_inside(box, whole) }
}

test "a dishwasher's panels are drawn against it, and its top overhangs them" {
  tab = open_kitchen(furnished(Room { shape: :right_l }, right: [unit(:dishwasher, 24, 40)]))
  expect on_floor(tab, ".end-panel") == ["x 120-144, y 39-40", "x 120-144, y 64-65"]
  expect on_floor(tab, ".counter") == ["x 118-144, y 38-66"]
}

test "a seam is marked on the base plan, and not on the upper one" {
  tab = open_tab("/")
  expect tab.attribute(css("#drawing .seam"), "d") == "M {108 * inch} 0 V {25 * inch + 4}"
  tab.click("Upper row")
  expect tab.count(css("#drawing .seam")) == 0
}
