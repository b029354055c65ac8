// The order sheet's CSV file.
import test_tabs { open_tab }
import ../helpers { sums }
import ../rules/helpers as rules_helpers { crowded }
import ../rules/ruler { Ruler }
import ./order_helpers {
  all_rows, download_rows, in_millimeters, largest, open_order, sink_and_dishwasher,
}

with test_tabs

test "the spreadsheet follows a change to the kitchen" {
  tab = open_tab("/")
  tab.click("Add Trash pull-out")
  tab.click("Order list")
  tab.click("Download CSV")
  text = tab.downloads()[0].text()
  expect text.lines().size == 1 + 13 + 5 + 8 + 3 + 1 + 6 + 4
  expect text.contains(`"Cabinets","BWB15","Trash pull-out","2","15 × 34½ × 24""","#1, #5"`)
}

test "the page and the download have the same rows, and every piece" {
  set_time_limit(120s)
  design = each(crowded(1), crowded(2), crowded(3), largest())
  tab = open_order(design)
  tab.click(each(Ruler.inches, Ruler.millimeters).label)
  sheet = download_rows(tab)
  expect sheet.map(row => row.as_shown()) == all_rows(tab)
  pieces = sheet.filter(row => row.list is "Cabinets" | "Appliances")
  expect pieces.sum(row => row.quantity.to_int() else panic("it's a quantity"))
    == design.placed().size
}

test "the download is marked as UTF-8" {
  tab = open_tab("/")
  tab.click("Order list")
  tab.click("Download CSV")
  expect tab.downloads()[0].body.starts_with("\u{feff}")
}

test "choosing Inches again puts the totals and the whole spreadsheet back in inches" {
  tab = in_millimeters(sink_and_dishwasher())
  tab.click("Inches")
  expect sums(tab)[1] == `30 cabinets + 24 appliances + 5 fillers + ¾ panels + 65¼ open = 125"`
  tab.click("Download CSV")
  lines = [
    "\u{feff}List,Code,Item,Quantity,Size,Where",
    `"Cabinets","SB30","Sink base","1","30 × 34½ × 24""","#1"`,
    `Fillers,F6,"6"" filler strip",1,"5 × 30""","Back wall, base row, at 0"""`,
    `"Panels and skins","DWP","¾"" dishwasher panel","1","34½ × 24""","#2 right"`,
    `Toe kick,TK96,"96 × 4½"" toe kick board",1,"35""","Back wall, 0"" to 35"""`,
    `Handles,H-BAR,Bar pulls,2,"6 × 1½""",2 on #1`,
    `Countertops,CT,"Countertop, 1 sink cutout",1,"60¾ × 25½""","Back wall, 0"" to 60¾"""`,
    `"Appliances","DW24","Dishwasher","1","24 × 34½ × 24""","#2"`,
  ]
  expect tab.downloads()[0].body.utf8() == "{lines.join("\r\n")}\r\n"
}
