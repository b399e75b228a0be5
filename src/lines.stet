// What the three input files share: lines of words, comments, and lengths in millimetres.
import unicode
import ./geometry { Length, max_length, units_per_mm }

// What's wrong with a line.
pub data Problem { message: Text }
pub data BadLine { number: Int, message: Text }

// A line's words, up to the first that starts with #.
spec fn words_in(line: Str) -> [Str] {
  words = line.words().list()
  words[..words.find_where(word => word.starts_with("#")) else words.size]
}

// The words of each of a file's lines.
pub spec fn rows_in(text: Str) -> [List<Str>] { lines_of(text).map(line => words_in(line)) }

// Passes `handle` the words of each line, even if it has none.
pub fn each_line(text: Str, handle: fn([Str]) fails Problem) fails BadLine {
  for index, line in lines_of(text) {
    handle(words_of(line)) catch problem {
      fail BadLine { number: index + 1, message: problem.message }
    }
  }
}

// Any of Unicode's line breaks ends a line, so that a comment can't hide what an editor shows below
// it.
pub fn lines_of(text: Str) -> List<Str> {
  var lines = text.trim_prefix("\u{feff}")
    .split_text("\r\n")
    .flat_map(part => unicode.split_where(part, is_line_break))
  if lines.last() is some(last) and last.is_empty() { _ = lines.pop() }
  lines
}

fn is_line_break(c: Char) -> Bool { c is '\n'..='\r' | '\u{85}' | '\u{2028}' | '\u{2029}' }

// Only a word that starts with # begins a comment, since a net may have a name such as RESET#.
pub fn words_of(line: Str) -> List<Str> {
  claim result == words_in(line)

  var words = line.words().list()
  if words.find_where(word => word.starts_with("#")) is some(comment) { words.truncate(comment) }
  words
}

type Millimetres = Decimal(6)
const nanometres_per_mm = 1_000_000
const units_per_nanometre = units_per_mm / nanometres_per_mm

pub type Offset = Int where -max_length <= it <= max_length

// A number with more decimals is refused, since rounding it could hide a neighbour.
pub fn read_offset(word: Str) -> Offset {
  // It's the number that's written, and any number up to a kilometre is accepted.
  claim match Millimetres.read(word) {
    some(written) => if -1_000_000_000_000 <= written.units <= 1_000_000_000_000 {
      succeeds and result * 1_000_000 == written.units * units_per_mm
    } else {
      fails
    }
    none => fails
  }

  // So half of any size is exact.
  claim if succeeds { result % 2 == 0 }

  millimetres = Millimetres.read(word)
    else fail Problem { message: "expected millimetres with at most 6 decimals, but found {word}" }
  Offset.of(i128(millimetres.units) * units_per_nanometre)
    else fail Problem { message: "{word} mm is more than a kilometre" }
}

pub fn read_length(word: Str) -> Length {
  Length.of(read_offset(word)) else fail Problem { message: "{word} mm is negative" }
}

pub fn millimetres(length: Length) -> Text {
  Millimetres.units(length / units_per_nanometre).text().without_trailing_zeros()
}

expect millimetres(read_length(each("0.250", ".25"))) == "0.25"
