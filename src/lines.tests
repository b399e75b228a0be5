// Unicode's mandatory line breaks.
table Ending          | chars: Str {
  lf                  | "\n"
  cr_lf               | "\r\n"
  cr                  | "\r"
  vertical_tab        | "\u{b}"
  form_feed           | "\u{c}"
  next_line           | "\u{85}"
  line_separator      | "\u{2028}"
  paragraph_separator | "\u{2029}"
}

table Word  | spelling: Str {
  plain     | "U1.2"
  with_hash | "RESET#"
  // Å and … have bytes in common with the line breaks that aren't ASCII.
  accented  | "Å…"
}

data Line { words: List<Word>, has_comment: Bool, ending: Ending }

// No line is empty, since a CR and an empty line's LF would be one line break.
fn Line.written(self) -> Text {
  comment = if @has_comment { " #Å… a b" } else { " " }
  @words.map(word => "{word.spelling}").join(" \t") + comment + @ending.chars
}

test "each line is read with just its own words, however it ends" (file: List<Line>) {
  var found = List<List<Text>>()
  each_line(file.map(line => line.written()).join(""), words => {
    found.push(words.map(word => "{word}"))
  })

  expect found == file.map(line => line.words.map(word => "{word.spelling}"))
}

type Nanometres = Int where 0 <= it <= 1_000_000_000_000

test "a number is read to its last decimal" (nanometres: Nanometres) {
  written = "{nanometres / 1_000_000}.{(nanometres % 1_000_000).zero_pad(6)}"
  expect read_offset(written) == 2 * nanometres
  expect read_offset("-{written}") == -2 * nanometres
  expect read_offset("{written}1") fails Problem { .. }
}
