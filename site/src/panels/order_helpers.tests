// What the tests of the order sheet share.
import csv
import test_tabs { BrowserTab, css }
import ../helpers { open_kitchen }
import ../rules/helpers as rules_helpers { along_wall }
import ../rules/kitchen { Kitchen }
import ../rules/room { Room, Wall }
import ../rules/samples { furnished, unit }

pub fn sink_and_dishwasher() -> Kitchen {
  along_wall("125", [unit(:sink_base, 30, 5), unit(:dishwasher, 24, 35)])
}

// Three of the longest walls, with a filler between each two of the narrowest cabinets.
pub fn largest() -> Kitchen {
  wall = Wall { length: 3840 }
  units = List.filled_by(42, i => unit(:door_base, 9, 30 + 10 * i))
    + List.filled_by(44, i => unit(:wall, 9, 20 + 10 * i))
  furnished(
    Room { shape: :u, left: wall, back: wall, right: wall },
    left: units,
    back: units,
    right: units,
  )
}

pub fn open_order(design: Kitchen) -> BrowserTab {
  tab = open_kitchen(design)
  tab.click("Order list")
  tab
}

pub fn in_millimeters(design: Kitchen) -> BrowserTab {
  tab = open_order(design)
  tab.click("Millimeters")
  tab
}

// Returns a selector for the part of the sheet that has this title.
pub fn section(tab: BrowserTab, title: Str) -> Text {
  index = tab.texts(css(".order-sheet > section > h3")).find_where(it => it.starts_with(title))
    else panic("the sheet has no table with that title")
  ".order-sheet > section:nth-of-type({index + 1})"
}

pub fn rows(tab: BrowserTab, title: Str) -> List<Text> { rows_within(tab, section(tab, title)) }

pub fn all_rows(tab: BrowserTab) -> List<Text> { rows_within(tab, ".order-sheet > section") }

fn rows_within(tab: BrowserTab, selector: Str) -> List<Text> {
  var found = List<Text>()
  for row in tab.texts(css("{selector} tbody td")).chunks(5) { found.push(row.join(" | ")) }
  found
}

pub fn codes(tab: BrowserTab, title: Str) -> List<Text> {
  tab.texts(css("{section(tab, title)} td:nth-child(2)"))
}

pub fn total(tab: BrowserTab, title: Str) -> Text {
  tab.texts(css("{section(tab, title)} .total")).join("")
}

// The first two drawings are the plans of the base and the upper row, and then come the walls.
pub fn drawn(tab: BrowserTab, drawing: Int, selector: Str) -> List<Text> {
  tab.texts(css("figure:nth-of-type({drawing}) {selector}"))
}

// A row of the spreadsheet.
pub data Downloaded { list: Text, code: Text, item: Text, quantity: Text, size: Text, place: Text }

// Returns it as `rows` gives the same row of the page.
pub fn Downloaded.as_shown(self) -> Text { [@quantity, @code, @item, @size, @place].join(" | ") }

// Downloads the spreadsheet, and returns the rows under its headings.
pub fn download_rows(tab: BrowserTab) -> List<Downloaded> {
  tab.click("Download CSV")
  file = tab.downloads().last() else panic("it was just downloaded")
  csv.rows(file.text(), ',')[1..].map(row => {
    [list, code, item, quantity, size, place] = row else panic("a row has six cells")
    Downloaded { list, code, item, quantity, size, place }
  })
}
