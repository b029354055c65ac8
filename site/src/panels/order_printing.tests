// The order sheet on paper.
import test_tabs { BrowserTab, css, open_tab, role, wait }
import ../rules/ruler { Ruler }
import ./order_helpers { section }

with test_tabs

test "the printout has its headings and drawings, and no buttons" {
  tab = open_tab("/")
  tab.click("Order list")
  expect tab.is_visible("Download CSV") and tab.is_visible(role(:group, "Units"))
  tab.resize(720, 1000)
  tab.set_printing(true)
  expect tab.texts(css("{section(tab, "Cabinets")} th"))
    == ["Qty", "Code", "Item", "W × H × D", "Where"]
  expect tab.count(css("figure .drawing")) == 5
  expect not tab.is_visible("Download CSV") and not tab.overflows_horizontally(css("html"))
  expect not tab.is_visible(role(:group, "Units"))
}

test "a sheet in millimeters fits a phone and a page, and says how it's rounded" {
  tab = open_tab("/")
  tab.click("Order list")
  expect not tab.screen().contains("within a millimeter")
  tab.click("Millimeters")
  tab.resize(390, 800)
  (units, button) = (tab.bounding_box(role(:group, "Units")), tab.bounding_box("Download CSV"))
  expect button.y < units.y + units.height and not tab.overflows_horizontally(css("html"))
  tab.resize(720, 1000)
  tab.set_printing(true)
  expect tab.is_visible("914 × 1778 × 737 mm") and tab.is_visible("Back wall, 0 mm to 2743 mm")
  expect tab.screen().contains("within a millimeter")
    and not tab.overflows_horizontally(css("html"))
}

// Returns where each drawing and each of its figures would be on paper, from its frame's corner.
fn as_printed(tab: BrowserTab) -> List<Text> {
  tab.set_printing(true)
  var found = List<Text>()
  for i, frame in tab.bounding_boxes(css("figure .zoomable-frame")) {
    for box in tab.bounding_boxes(
      css("figure:nth-of-type({i + 1}) :is(.drawing, .chain text, .overall text)")
    ) {
      (x, y) = (box.x - frame.x, box.y - frame.y)
      expect x > -0.5 and x + box.width < frame.width + 0.5
      expect y > -0.5 and y + box.height < frame.height + 0.5
      found.push([x, y, box.width, box.height].map(it => it.to_fixed(1)).join(" "))
    }
  }

  tab.set_printing(false)
  found
}

// Returns how many times wider than its frame a drawing is on the screen.
fn zoom_of(tab: BrowserTab, figure: Str) -> F64 {
  wait(1s)
  (
    tab.bounding_box(css("{figure} .drawing")).width
      / tab.bounding_box(css("{figure} .zoomable-frame")).width
  ).round()
}

test "drawings that are zoomed and dragged print whole, and stay zoomed on the screen" {
  tab = open_tab("/")
  tab.resize(1200, 900)
  tab.click("Order list")
  whole = as_printed(tab)
  (plan, wall) = ("figure:nth-of-type(1)", "figure:nth-of-type(4)")
  for figure in [plan, wall, wall] { tab.click(css("{figure} [aria-label='Zoom in']")) }
  wait(1s)
  middle = tab.bounding_box(css("{wall} .drawing")).x
  tab.point_at(css("{wall} .zoomable-frame"), 600.0, 200.0)
  tab.pointer_down()
  tab.point_at(css("{wall} .zoomable-frame"), 200.0, 200.0)
  tab.pointer_up()
  expect tab.bounding_box(css("{wall} .drawing")).x < middle - 300.0
  expect whole.size > 50 and as_printed(tab) == whole
  expect (zoom_of(tab, plan), zoom_of(tab, wall)) == (2.0, 4.0)
}

type Gesture = button | keys | double_click

test "every drawing prints as it does unzoomed, however it was zoomed and on any screen" {
  set_time_limit(120s)
  (gesture, width, ruler) = each<(Gesture, Int, Ruler)>(
    (:button, 390, :millimeters),
    (:keys, 720, :inches),
    (:double_click, 1440, :millimeters),
  )
  tab = open_tab("/")
  tab.resize(width, 900)
  tab.click("Order list")
  tab.click(ruler.label)
  whole = as_printed(tab)
  for number in 1..=tab.count(css("figure")) {
    figure = "figure:nth-of-type({number})"
    frame = css("{figure} .zoomable-frame")
    match gesture {
      :button => tab.click(css("{figure} [aria-label='Zoom in']"))
      :keys => for key in ["+", "+", "+", "right", "down"] { tab.press_in(frame, key) }
      :double_click => {
        tab.point_at(frame, 40.0, 40.0)
        tab.double_click(frame)
      }
    }

    // It doesn't wait for the zoom to finish gliding.
    expect as_printed(tab) == whole
    expect zoom_of(tab, figure) > 1.0
  }
}
