import test_tabs { BrowserTab, css, open_tab, role }
import ../helpers { base_codes, sums }

with test_tabs

fn choose(tab: BrowserTab, item: Str) {
  tab.click("Kitchen")
  tab.click(item)
}

test "an empty room starts at the measurements, and can be undone" {
  tab = open_tab("/")
  choose(tab, "Start with an empty room")
  expect sums(tab) == [`24 corners + 84 open = 108"`, `24 corners + 120 open = 144"`]
  expect tab.value("Back wall length") == "144"
  tab.click("Undo")
  expect base_codes(tab).starts_with("REF36")
}

test "a saved file opens again, and any other file changes nothing" {
  set_time_limit(120s)
  tab = open_tab("/")
  choose(tab, "Sample: apartment L")
  choose(tab, "Save to a file")
  tab.add_file("mine.json", "application/json", tab.downloads()[0].body)
  tab.add_file("other.json", "application/json", "[]".bytes)
  choose(tab, "Sample: narrow galley")
  choose(tab, "Open a file…")
  tab.drop_files(css(".drop-zone"), ["other.json"])
  expect tab.is_visible("other.json isn't a kitchen that was saved from this page.")
  tab.click("Cancel")
  expect base_codes(tab).starts_with("BWB18 DW24")
  choose(tab, "Open a file…")
  tab.drop_files(css(".drop-zone"), ["mine.json"])
  expect base_codes(tab) == "DB21 RG30 B12L DW24 SB36 DB21 REF30R"
}

test "it says so if the kitchen in the browser can't be read" {
  tab = open_tab("/")
  tab.store(:local, "kitchen", "damaged")
  tab.reload()
  expect tab.is_visible("Your saved kitchen couldn't be read, so this is a sample.")
}

test "a look at a sample doesn't cost you your own kitchen" {
  tab = open_tab("/")
  tab.press_in("Add Pantry", "enter")
  choose(tab, each("Sample: apartment L", "Start with an empty room"))
  tab.reload()
  expect base_codes(tab).starts_with("U1884L REF36")
}

test "nothing in the Kitchen menu replaces your work without asking" {
  set_time_limit(300s)
  tab = open_tab("/")
  tab.press_in("Add Pantry", "enter")
  tab.add_file("galley.json", "application/json", json.encode(samples.narrow_galley()).bytes)
  mine = tab.stored(:local, "kitchen")
  tab.click("Kitchen")
  items = tab.texts(role(:menuitem))
  expect mine is not none and items.has("Open a file…")
  for item in items {
    tab.reload()
    choose(tab, item)
    if tab.count(css(".drop-zone")) > 0 { tab.drop_files(css(".drop-zone"), ["galley.json"]) }
    expect tab.stored(:local, "kitchen") == mine
  }
}

test "your own kitchen is replaced only if you agree" {
  set_time_limit(120s)
  tab = open_tab("/")
  tab.press_in("Add Pantry", "enter")
  tab.add_file("galley.json", "application/json", json.encode(samples.narrow_galley()).bytes)
  from_file = each(false, true)
  if from_file { choose(tab, "Open a file…") }
  for (answer, first_piece) in [("Keep it", "U1884L"), ("Replace it", "BWB18")] {
    if from_file {
      tab.drop_files(css(".drop-zone"), ["galley.json"])
    } else {
      choose(tab, "Sample: narrow galley")
    }

    tab.click(answer)
    expect base_codes(tab).starts_with(first_piece)
  }

  tab.click("Undo")
  expect base_codes(tab).starts_with("U1884L")
}

// The page wrote this before end walls could be measured.
const older_kitchen = [
  `{"room":{"shape":"left_l","left":{"length":432,"openings":[],"open_ends":[]},`,
  `"back":{"length":1152,"openings":[{"kind":"window","at":480,"width":240,"sill":336,`,
  `"top":656}],"plumbing":600,"open_ends":[]},"right":{"length":864,"openings":[],`,
  `"open_ends":[]},"left_corner":{"base":"closed","upper":"closed"},`,
  `"right_corner":{"base":"closed","upper":"closed"}},"rows":[{"bounds":{"from":0,`,
  `"to":240},"units":[]},{"bounds":{"from":0,"to":336},"units":[]},{"bounds":{"from":192,`,
  `"to":1152},"units":[{"product":{"kind":"dishwasher","width":192,"hinge":"left"},`,
  `"at":264},{"product":{"kind":"sink_base","width":288,"hinge":"left"},"at":456},`,
  `{"product":{"kind":"fridge","width":288,"hinge":"left"},"at":864}]},`,
  `{"bounds":{"from":96,"to":1152},"units":[{"product":{"kind":"hood","width":240,`,
  `"hinge":"left"},"at":160}]},{"bounds":{"from":0,"to":864},"units":[]},`,
  `{"bounds":{"from":0,"to":864},"units":[]}],"style":{"handle":"bar","finish":"sage"}}`,
]

test "an older kitchen opens with the pieces and the collisions that it had, and orders them" {
  tab = open_tab("/")
  tab.store(:local, "kitchen", older_kitchen.join(""))
  tab.reload()
  expect base_codes(tab) == "DW24 SB36 REF36"
  expect tab.texts(css(".finding strong"))
    == ["Dishwasher #1 hits the wall", "Refrigerator #3 hits the wall"]
  tab.click("Order list")
  expect tab.texts(css("tbody td:nth-child(2)"))
    == ["SB36", "DWP", "SK", "TK96", "H-BAR", "CT", "DW24", "REF36", "HD30"]
  expect tab.is_visible(`Back wall, 31¼" to 94"`)
}
