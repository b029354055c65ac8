// The order's tables as one CSV file. It has none of the warnings.
import csv
import ./schedules { Entry, Schedule }

// Returns a row of headings, and then a row for each entry of each table.
fn rows_of(tables: [Schedule]) -> List<List<Text>> {
  claim every row in result { row.size == 6 }
  claim spells_out(result, tables.flat_map(table => table.entries))

  var rows: List<List<Text>> = [["List", "Code", "Item", "Quantity", "Size", "Where"]]
  for index, table in tables {
    for at, entry in table.entries {
      invariant spells_out(rows, tables[..index].flat_map(it => it.entries) + table.entries[..at])

      rows.push([table.title, entry.code, entry.item, "{entry.quantity}", entry.size, entry.place])
    }
  }

  rows
}

spec fn spells_out(rows: [List<Text>], entries: [Entry]) -> Bool {
  rows.size == 1 + entries.size and every i, entry in entries {
    rows[i + 1] is [_, code, _, quantity, _, _]
      and code == entry.code
      and quantity == signed_decimal(entry.quantity)
  }
}

pub fn to_csv(tables: [Schedule]) -> Text {
  // The text reads back as those rows, cell for cell.
  claim csv.is_written_table(result, rows_of(tables), ',', true)

  rows = rows_of(tables)
  var out = csv.Writer.for_people(',')
  for index, row in rows {
    // What's been written so far reads back as the rows so far.
    invariant csv.is_written_table(out.pending_text(), rows[..index], ',', true)

    spec before = out.pending_text()
    out.write_row(row)
    proof csv.written_table_grows(out.pending_text(), before, rows, index, out)
  }

  out.take_text()
}
