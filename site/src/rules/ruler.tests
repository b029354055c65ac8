import ./inches { inch }

// The last two are 190.5 and 12192 millimeters.
expect [0, 1, 6, 24 * inch, 36 * inch, 60, 480 * inch].map(it => Ruler.millimeters.show(it))
  == ["0 mm", "3 mm", "19 mm", "610 mm", "914 mm", "191 mm", "12192 mm"]

test "each length that fits on a wall is written as itself, or as its nearest millimeter" {
  for length in 0..=40 * foot {
    expect Ruler.inches.figure(length) == inches.figure(length)
    expect Ruler.inches.show(length) == inches.show(length)
    written = Ruler.millimeters.figure(length).to_float() else panic("it's a number")
    expect (written - F64(length) / 8.0 * 25.4).abs() < 0.501
  }
}

expect Ruler.all.map(it => it.show_area(10 * foot * 10 * foot)) == ["100.0 sq ft", "9.29 m²"]
expect Ruler.millimeters.show_area(0) == "0.00 m²"
