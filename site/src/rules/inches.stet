// Every length is a whole number of eighths of an inch, so sums are exact.

pub const inch = 8
pub const foot = 12 * inch

const glyphs: List<Text> = ["", "⅛", "¼", "⅜", "½", "⅝", "¾", "⅞"]
const typed_fractions: List<Text> = ["", " 1/8", " 1/4", " 3/8", " 1/2", " 5/8", " 3/4", " 7/8"]

// Writes a length as a drawing has it, such as 30½.
pub fn figure(length: Int) -> Text {
  if length < 0 { return "−{figure(-length)}" }
  if 0 < length < inch { glyphs[length] } else { "{length / inch}{glyphs[length % inch]}" }
}

// Writes a length as a sentence has it, such as 30½".
pub fn show(length: Int) -> Text { "{figure(length)}\"" }

// Writes a length as a person would type it, such as 30 1/2.
pub fn typed(length: Size) -> Text { "{length / inch}{typed_fractions[length % inch]}" }

// Reads what a tape measure says: 126, 126.5, 126 1/2, 126½ or 10' 6 1/2". Anything finer than an
// eighth is rounded down, since a run that's a hair short still fits its wall.
pub fn read(text: Str) -> Int? {
  plain = respell(text)
  (first, after_feet) = plain.cut('\'')
  rest = after_feet else return read_inches(first)
  feet = try read_decimal(first.trim(), foot)
  if rest.is_blank() { return feet }
  feet + (try read_inches(rest.trim().strip_prefix("-") else rest))
}

// Leaves one spelling of each mark and fraction. Phones turn straight quotes into curly ones.
fn respell(text: Str) -> Text {
  var plain = text.lower_ascii()
  for mark in ["feet", "foot", "ft", "′", "’"] { plain = plain.replace(mark, "'") }
  for mark in ["inches", "inch", "in", "\u{2033}", "”", "''"] { plain = plain.replace(mark, "\"") }
  for eighths in 1..inch {
    plain = plain.replace(glyphs[eighths], typed_fractions[eighths])
  }

  plain
}

fn read_inches(text: Str) -> Int? {
  bare = (text.trim().strip_suffix("\"") else text).trim()
  if bare.starts_with("-") { return none }
  spaced = bare.replace("-", " ")
  match spaced.words().list() {
    [word] => if word.has('/') { read_fraction(word) } else { read_decimal(word, inch) }
    [whole, fraction] => (try read_decimal(whole, inch)) + (try read_fraction(fraction))
    else => none
  }
}

fn read_decimal(word: Str, unit: Int) -> Int? {
  if not word.bytes.all(byte => byte is '0'..='9' | '.') { return none }
  ((try word.to_float()) * F64(unit)).floor().to_int(0, Int(u32.max_value()))
}

fn read_fraction(word: Str) -> Int? {
  (top, some(bottom)) = word.cut('/') else return none
  numerator = try u16.of(try top.parse_digits(10))
  denominator = try u16.of(try bottom.parse_digits(10))

  // 301/2 is far likelier to be 30 1/2 without its space than 150½.
  if numerator >= denominator { return none }
  Int(numerator) * inch / denominator
}
