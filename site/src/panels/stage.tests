import test_tabs { BoundingBox, BrowserTab, css, open_tab, role }
import ../helpers { base_codes, is_inside, open_kitchen }
import ../rules/helpers as rules_helpers { crowded }
import ../rules/inches { foot }
import ../rules/room { Room, Wall }
import ../rules/samples { furnished, unit }

with test_tabs

// A line of text is a little taller than its font's size, so this is a font of about 11 pixels.
// Lines are whole pixels, though Chromium can give 11.99997 for 12.
fn is_legible(line: F64) -> Bool { line.round() >= 12.0 }

test "the sample's numbers and dimensions can be read on a phone" {
  tab = open_tab("/")
  tab.resize(390, 800)
  numbers = tab.bounding_boxes(css("#drawing .layer-base .tag-number"))
  expect numbers.size == 10 and numbers.all(box => is_legible(box.height))
  tab.click("Back wall")
  expect tab.bounding_boxes(css("#drawing .chain text")).all(box => is_legible(box.height))
}

fn boxes(tab: BrowserTab, selector: Str) -> List<BoundingBox> {
  target = css("#drawing {selector}:not(.faint *)")
  if tab.count(target) == 0 { [] } else { tab.bounding_boxes(target) }
}

// Shows each of a kitchen's plans and walls in turn.
fn on_a_phone(design: Kitchen, check: fn(BrowserTab)) {
  tab = open_kitchen(design)
  tab.resize(390, 800)
  walls = design.room.shape.sides.map(side => role(:tab, side.label))
  for control in Tier.all.map(tier => role(:button, tier.label)) + walls {
    tab.click(control)
    check(tab)
  }
}

test "every figure on every sample's drawings can be read on a phone" {
  set_time_limit(180s)
  turned = "[transform$='rotate(90)'] *, [transform$='rotate(-90)'] *"
  on_a_phone(each(samples.family_u(), samples.apartment_l(), samples.narrow_galley()), tab => {
    expect boxes(tab, "text:not({turned}, .marker *)").all(box => is_legible(box.height))
    expect boxes(tab, "text:is({turned})").all(box => is_legible(box.width))
  })
}

fn long_wall() -> Kitchen {
  furnished(Room { shape: :one_wall, back: Wall { length: 40 * foot - 3 } }, back: [
    unit(:door_base, 12, 2), unit(:door_base, 9, 14), unit(:sink_base, 36, 24),
    unit(:drawer_base, 15, 60), unit(:drawer_base, 12, 75), unit(:door_base, 12, 467),
    unit(:wall, 15, 2), unit(:wall, 24, 18), unit(:wall, 30, 45),
  ])
}

test "on a phone, no figure covers another or is cut off" {
  set_time_limit(180s)
  on_a_phone(each(samples.family_u(), long_wall(), crowded(1), crowded(2)), tab => {
    whole = tab.bounding_box(css("#drawing > svg"))
    all = boxes(tab, ":is(.chain, .overall, .gap) text") + boxes(tab, ".tag")
    for box in all {
      expect all.count(other => other.overlaps(box)) == 1
      expect is_inside(box, whole)
    }
  })
}

test "a code is dropped only while it doesn't fit" {
  tab = open_tab("/")
  tab.resize(390, 800)
  expect base_codes(tab) == "REF36 B21R LS36 SB33 DW24 DB21 RG30 B24"
  tab.resize(1440, 900)
  expect base_codes(tab) == "REF36 B21R LS36 BWB15 SB33 DW24 DB18 DB21 RG30 B24"
}
