import test_tabs { BrowserTab, css, open_tab, role }
import ../helpers { base_codes, dimensions, enter, open_kitchen, sums }
import ../rules/room { Room, Wall }
import ../rules/saved
import ../rules/samples { doorway, furnished, unit, window }

with test_tabs

fn open_measurements() -> BrowserTab {
  tab = open_tab("/")
  tab.click("Measure")
  tab
}

test "the odd inches of a longer wall go to its filler" {
  tab = open_measurements()
  enter(tab, "Back wall length", `12' 9 3/8"`)
  expect tab.value("Back wall length") == "153 3/8"
  expect sums(tab)[1] == `66 cabinets + 24 appliances + 60 corners + 3⅜ fillers = 153⅜"`
}

test "a length that can't be used is turned down, with the reason" {
  (typed, reason) = each(
    ("long", `Try 126, 126 1/2 or 10' 6".`),
    ("", `Try 126, 126 1/2 or 10' 6".`),
    ("12", `Use 51" to 480".`),
  )
  tab = open_measurements()
  enter(tab, "Back wall length", typed)
  expect tab.is_visible(reason)
    and tab.value("Back wall length") == "152"
    and tab.is_disabled("Undo")
  enter(tab, "Back wall length", "153")
  expect not tab.is_visible(reason)
}

test "a shorter wall says what it lost, and Undo brings that back" {
  tab = open_measurements()
  enter(tab, "Back wall length", "140")
  expect tab.is_visible("Took out 1 piece that no longer fit. You can undo this.")
  expect base_codes(tab) == "REF36 B21R LS36 BWB15 SB33 DW24 DB21 RG30 B24"
  tab.click("Undo")
  expect base_codes(tab).contains("DB18") and tab.value("Back wall length") == "152"
  tab.click("Redo")
  expect not base_codes(tab).contains("DB18")
}

test "windows and doorways can be added, measured and removed" {
  tab = open_measurements()
  tab.click("One wall")
  tab.click(role(:tab, "Back wall"))
  tab.click("Add a doorway to the back wall")
  enter(tab, "Back wall doorway 2 from left", "1")
  enter(tab, "Back wall doorway 2 width", "20")
  tab.click("Remove back wall window 1")
  expect tab.value("Back wall doorway 1 width") == "20"
  expect dimensions(tab) == "1 20 3 21 47 36 24 1 20 15 15 33 24 18 26"
  enter(tab, "Back wall doorway 1 from left", "140")
  expect tab.is_visible(`Use 0" to 132".`)
}

test "a corner cabinet takes its room from both walls" {
  tab = open_measurements()
  enter(tab, "Back wall length", "162")
  enter(tab, "Right wall length", "111")
  tab.type("Base row, right corner", "Lazy Susan")
  expect dimensions(tab) == "20 36 21 36 36 15 33 24 18 36 36 21 30 24"
}

test "the kitchen outlasts a reload, and Undo can't erase another tab's work" {
  (first, second) = (open_measurements(), open_measurements())
  enter(first, "Back wall length", "153")
  enter(second, "Right wall length", "105")
  expect first.is_disabled("Undo")
  first.reload()
  expect first.texts(css("#drawing .overall"))
    == [`Left wall 113"`, `Back wall 153"`, `Right wall 105"`]
}

test "a range that a corner cabinet pushes along takes its hood" {
  tab = open_kitchen(furnished(Room { shape: :left_l }, back: [
    unit(:door_base, 18, 24), unit(:range, 30, 42), unit(:hood, 30, 42),
  ]))
  tab.click("Measure")
  tab.click(role(:tab, "Back wall"))
  tab.type("Base row, left corner", "Lazy Susan")
  expect dimensions(tab) == "12 42 30 60 36 18 30 60"
}

const moved_notice = "Moved what was measured past the new end of the wall. You can undo this."

test "a slip in a wall's length doesn't move its drain without a word" {
  tab = open_kitchen(furnished(Room { shape: :one_wall }))
  tab.click("Measure")
  tab.click("Add plumbing to the back wall")
  enter(tab, "Back wall length", "54")
  expect tab.value("Back wall drain from left") == "54" and tab.is_visible(moved_notice)
  tab.click("Undo")
  expect tab.value("Back wall drain from left") == "72"
}

test "a length changes another measurement only when it says so" {
  set_time_limit(120s)
  (side, shape, field) = each(
    (Side.left, Shape.u, "Left wall length"),
    (Side.back, Shape.u, "Back wall length"),
    (Side.back, Shape.galley, "Distance between the walls"),
  )
  wall = each(
    Wall { length: 120 * inch, openings: [window(50, 30)] },
    Wall { length: 120 * inch, openings: [doorway(0, 80)] },
    Wall { length: 120 * inch, plumbing: 80 * inch },
  )
  var measured = Room { shape }
  measured.wall(side) = wall
  tab = open_kitchen(furnished(measured))
  tab.click("Measure")
  for length in ["200", "80", "79 7/8"] {
    enter(tab, field, length)
    kept = saved.read(tab.stored(:local, "kitchen") else "") else panic("it was saved")
    expect tab.is_visible(moved_notice)
      == (Wall { ..kept.room.wall(side), length: wall.length } != wall)
  }
}

const end_field = "Back wall: length of the wall at the left end"

test "a refrigerator clears an end wall that's measured to be a stub" {
  tab = open_kitchen(furnished(Room { shape: :one_wall }, back: [unit(:fridge, 36, 0)]))
  tab.click("Measure")
  for length in ["", "60"] {
    enter(tab, end_field, length)
    expect tab.texts(css(".finding strong")) == ["Refrigerator #1 hits the wall"]
  }

  enter(tab, end_field, "24")
  expect tab.is_visible("No collisions")
  tab.reload()
  expect tab.is_visible("No collisions")
}

test "an end wall that's measured across a galley stops a drawer, and then its cabinet" {
  galley = Room {
    shape: :galley,
    back: Wall { length: 96 * inch },
    right: Wall { length: 144 * inch },
  }

  tab = open_kitchen(furnished(galley, right: [unit(:drawer_base, 24, 100)]))
  tab.click("Measure")
  for (length, troubles) in [
    ("48", ""),
    ("60", "Drawer base #1 hits the wall"),
    ("", ""),
    ("80", "Drawer base #1 runs into the wall. Drawer base #1 hits the wall"),
  ] {
    enter(tab, "Left wall: length of the wall at the left end", length)
    expect tab.texts(css(".caution, .finding strong")).join(" ") == troubles
  }

  tab.click("Order list")
  expect tab.has_text(css(".unresolved"), "Drawer base #1 runs into the wall.")
}

test "an end wall's length is refused, cleared and undone like any other" {
  set_time_limit(120s)
  tab = open_kitchen(furnished(Room { shape: :one_wall }))
  tab.click("Measure")
  enter(tab, end_field, "23")
  expect tab.is_visible(`Use 24" to 480".`)
    and tab.value(end_field) == ""
    and tab.is_disabled("Undo")
  enter(tab, end_field, `5' 1/2"`)
  for (typed, reason) in [
    ("480 1/8", `Use 24" to 480".`),
    ("long", `Try 126, 126 1/2 or 10' 6".`),
  ] {
    enter(tab, end_field, typed)
    expect tab.is_visible(reason) and tab.value(end_field) == "60 1/2"
  }

  expect tab.value("Back wall: length of the wall at the right end") == ""
  enter(tab, end_field, " ")
  expect tab.value(end_field) == "" and tab.count(css("small.danger")) == 0
  tab.click("Undo")
  expect tab.value(end_field) == "60 1/2"
}

test "only an end that meets a wall has a length, which comes back with the wall" {
  tab = open_measurements()
  (field, fields) =
    ("Right wall: length of the wall at the right end", css("[placeholder='Not measured']"))
  expect tab.count(fields) == 1
  enter(tab, field, "480")
  tab.click("Right wall: the right end meets a wall")
  expect tab.count(fields) == 0 and tab.is_visible("3 collisions")
  tab.click("Right wall: the right end meets a wall")
  expect tab.value(field) == "480" and tab.is_visible("4 collisions")
}
