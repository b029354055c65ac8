// The figures on the order sheet's drawings, and the buttons that zoom them.
import test_tabs { BrowserTab, css, open_tab }
import ../helpers { is_inside }
import ../rules/helpers as rules_helpers { along_wall, crowded, dishwasher_run }
import ../rules/inches { inch }
import ../rules/kitchen { Kitchen }
import ../rules/room { Room, Wall }
import ../rules/samples { furnished, unit }
import ./order_helpers { drawn, in_millimeters, largest, open_order }

with test_tabs

fn numbers_in(tab: BrowserTab, selector: Str, name: Str) -> List<F64> {
  text = tab.attribute(css(selector), name) else panic("it has that attribute")
  text.words().list().filter_map(word => word.to_float())
}

// Returns how many pixels tall a drawing's font is. Chromium rounds the text's own boxes too much.
fn font_pixels(tab: BrowserTab, svg: Str) -> F64 {
  (whole, frame) = (tab.bounding_box(css(svg)), numbers_in(tab, svg, "viewBox"))
  numbers_in(tab, svg, "font-size")[0] * min(whole.width / frame[2], whole.height / frame[3])
}

// A large room whose narrow pieces, fillers and panels need more lines of figures on every wall.
fn narrow_runs() -> Kitchen {
  wall = Wall { length: 300 * inch }
  units = [
    unit(:door_base, 9, 26), unit(:door_base, 9, 36), unit(:door_base, 12, 45),
    unit(:range, 30, 57), unit(:dishwasher, 24, 89), unit(:door_base, 9, 115),
    unit(:door_base, 9, 124), unit(:door_base, 9, 134), unit(:sink_base, 33, 170),
    unit(:wall, 9, 14), unit(:wall, 9, 24), unit(:wall, 12, 34), unit(:wall, 30, 80),
  ]
  furnished(
    Room { shape: :u, left: wall, back: wall, right: wall },
    left: units,
    back: units,
    right: units,
  )
}

test "figures are as large in millimeters, and none covers another or is cut off" {
  set_time_limit(300s)
  design = each(samples.family_u(), crowded(1), dishwasher_run(1), narrow_runs(), largest())
  width = each(390, 1440)
  tab = open_order(design)
  tab.resize(width, 900)
  drawings = List.filled_by(tab.count(css("figure")), i => "figure:nth-of-type({i + 1}) .drawing")
  in_inches = drawings.map(svg => font_pixels(tab, svg))
  tab.click("Millimeters")
  for i, svg in drawings {
    // A phone isn't wide enough for all the lines on both sides of the largest room's plans.
    share = if design == largest() and width == 390 and i < 2 { 0.78 } else { 0.999 }
    expect font_pixels(tab, svg) >= share * in_inches[i]
    size = tab.attribute(css(svg), "font-size") else panic("it has a font")
    expect tab.count(css("{svg} .chain text[font-size='{size}']"))
      == tab.count(css("{svg} .chain text"))
    whole = tab.bounding_box(css(svg))
    all = tab.bounding_boxes(css("{svg} :is(.chain, .overall, .gap) text:not(.faint *)"))
    for box in all {
      expect all.count(other => other.overlaps(box)) == 1
      expect is_inside(box, whole)
    }
  }
}

test "a gap's label stays within the gap's width in millimeters" {
  tab = in_millimeters(along_wall(each("144", "480"), [
    unit(:door_base, 12, 9), unit(:door_base, 12, 41), unit(:door_base, 12, 95),
  ]))
  gaps = tab.bounding_boxes(css("figure .gap:not(.faint *) rect"))
  labels = tab.bounding_boxes(css("figure .gap:not(.faint *) text"))
  expect labels.size == 10 and drawn(tab, 1, ".layer-base .gap")[1] == "508 mm open"
  for i, label in labels {
    expect gaps[i].x <= label.x and label.x + label.width <= gaps[i].x + gaps[i].width
  }
}

test "a narrow gap's label is no smaller in millimeters" {
  tab = open_tab("/")
  tab.click("Order list")
  label = "figure:first-of-type .layer-base .gap text"
  in_inches = numbers_in(tab, label, "font-size")[0]
  tab.click("Millimeters")
  expect tab.texts(css(label)) == ["508 mm open"]
  expect numbers_in(tab, label, "font-size")[0] >= in_inches
}

test "the zoom buttons leave the back wall's dimensions in sight" {
  tab = open_tab("/")
  tab.resize(1440, 900)
  tab.click("Order list")
  buttons = tab.bounding_boxes(css("figure:nth-of-type(4) button"))
  for dimension in tab.bounding_boxes(css("figure:nth-of-type(4) .chain > g")) {
    expect not buttons.any(button => button.overlaps(dimension))
  }
}

test "no zoom button is over any drawing's frame, at any width or zoom" {
  set_time_limit(120s)
  tab = open_tab("/")
  tab.click("Order list")
  tab.click(css("figure:first-of-type [aria-label='Zoom in']"))
  for width in [320, 390, 768, 1440] {
    tab.resize(width, 900)
    buttons = tab.bounding_boxes(css("figure button"))
    frames = tab.bounding_boxes(css("figure .zoomable-frame"))
    expect (buttons.size, frames.size) == (15, 5)
    expect not frames.any(frame => buttons.any(button => button.overlaps(frame)))
  }
}
