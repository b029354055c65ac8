expect [0, 3, 8, 244, -12].map(show) == [`0"`, `⅜"`, `1"`, `30½"`, `−1½"`]
expect typed(244) == "30 1/2"

test "a tape measure is read however it's written" {
  text =
    each("126.5", "126 1/2", "126-1/2\"", " 126½\u{2033} ", "10' 6 1/2\"", "10ft 6.5in", "10’-6½”")
  expect read(text) == 1012
}

expect read("10'") == 960
expect read("10.5 feet") == 1008
expect read("3/4") == 6
expect read("30 3/16") == 241

test "nonsense isn't a length" {
  expect read(each("", "wide", "-5", "1/0", "301/2", "10 6", "1e3", "'", "9".repeat(40))) is none
}

test "whatever is written reads back the same" (length: u16) {
  expect read(show(length)) == Int(length)
  expect read(typed(length)) == Int(length)
}

// Claims about what's written end at `show` and `figure`, so no length is left to chance.
test "each length that fits on a wall is written as itself" {
  for length in 0..=40 * foot {
    expect read(show(length)) == length and read(figure(length)) == length
  }

  expect List.filled_by(8, eighths => figure(inch + eighths)).join(" ") == "1 1⅛ 1¼ 1⅜ 1½ 1⅝ 1¾ 1⅞"
}
