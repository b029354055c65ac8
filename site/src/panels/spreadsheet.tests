import ../rules/helpers { crowded }
import ../rules/ruler { Ruler }
import ../rules/survey { Survey }

test "the spreadsheet has just what the tables have, under the right headings" (
  seed: u32,
  ruler: Ruler,
) {
  tables = schedules.of(Survey(crowded(seed)), ruler).in_order()
  text = to_csv(tables)
  var sheet = csv.named_reader(text, ',')
  for schedule in tables {
    for entry in schedule.entries {
      expect sheet.next()
      expect ["List", "Quantity", "Code", "Item", "Size", "Where"].map(
        name => Text(sheet.get(name) else "missing")
      ) == [schedule.title, "{entry.quantity}", entry.code, entry.item, entry.size, entry.place]
    }
  }

  expect not sheet.next()
}
