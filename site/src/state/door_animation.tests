import test_tabs { BrowserTab, css, open_tab, wait }

with test_tabs

// Counts the drawers on the plan that are out by this many eighths of an inch.
fn drawers_out(tab: BrowserTab, distance: Int) -> Int {
  tab.count(css("#drawing .drawer-box[height='{distance}']"))
}

test "every drawer slides out, and those that jam stop at the handle" {
  tab = open_tab("/")
  tab.set_frame_rate(5)
  tab.click("Open every door")
  wait(3s)

  // The freezer, the trash and two door bases come out 21 inches. The drawer bases get 8¾ and 7¼.
  expect [168, 70, 58].map(distance => drawers_out(tab, distance)) == [4, 3, 3]
  tab.click("Shut every door")
  wait(3s)
  expect drawers_out(tab, 168) == 0
}

test "picking a collision opens just that cabinet, in a drawing that shows it" {
  tab = open_tab("/")
  tab.set_frame_rate(5)
  tab.click("Upper row")
  tab.click("Left wall")
  tab.click(css(".finding:first-of-type .summary"))
  wait(1200ms)
  expect [168, 70, 58].map(distance => drawers_out(tab, distance)) == [0, 3, 0]
  wait(2s)
  expect drawers_out(tab, 70) == 0
}

test "the 3D view shows jammed fronts in red, until they're cleared" {
  tab = open_tab("/")
  tab.click("3D")
  expect tab.count(css("#drawing .in-jam")) > 0
  tab.click("Style")
  tab.click("Edge pulls")
  tab.click("Measure")
  tab.click("Left L")
  expect tab.count(css("#drawing .in-jam")) == 0 and tab.count(css("#drawing .in-finish")) > 0
}
