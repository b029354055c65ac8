import test_tabs { BoundingBox, BrowserTab, css, wait }
import ../helpers { measured, open_kitchen }
import ../rules/room { Wall }
import ../rules/samples { furnished, unit, window }

with test_tabs

fn on_floor(tab: BrowserTab, selector: Str) -> List<Text> { measured(tab, selector, ".floor", 144) }

test "things are drawn where they were measured, and a door swings into the room" {
  left = Wall { length: 800, openings: [window(10, 30)], plumbing: 200 }
  tab = open_kitchen(furnished(Room { shape: :u, left }, left: [unit(:trash_base, 18, 55)], right: [
    unit(:door_base, 21, 40),
  ]))
  expect on_floor(tab, ".top") == ["x 0-24, y 27-45", "x 120-144, y 40-61"]
  expect on_floor(tab, ".filler") == ["x 0-24, y 24-27"]
  expect on_floor(tab, ".opening-window")[0].ends_with("y 60-90")

  tab.set_frame_rate(2)
  tab.click("Open every door")
  wait(3s)
  expect on_floor(tab, ".panel") == ["x 45-46, y 27-45", "x 98-99, y 40-61", "x 98-119, y 40-41"]
}

// A mark is on a wall's very face, so this allows a pixel.
fn is_on_drawn_wall(tab: BrowserTab, mark: BoundingBox) -> Bool {
  (x, y) = (mark.x + mark.width / 2.0, mark.y + mark.height / 2.0)
  middle = BoundingBox { x: x - 1.0, y: y - 1.0, width: 2.0, height: 2.0 }
  tab.bounding_boxes(css("#drawing .masonry, #drawing .unmeasured")).any(it => it.overlaps(middle))
}

test "a refrigerator's mark is on the wall that it hits" {
  tab = open_kitchen(furnished(Room { shape: :one_wall }, back: [unit(:fridge, 36, 0)]))
  expect is_on_drawn_wall(tab, tab.bounding_box(css("#drawing .marker circle")))
}
