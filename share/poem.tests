// Every way to end a line, from Unicode's rules for line breaking (UAX 14).
const endings: List<Text> = ["\n", "\r\n", "\r", "\u{b}", "\u{c}", "\u{85}", "\u{2028}", "\u{2029}"]

type Ending = Int where 0 <= it < 8

test "a poem has the lines that were written, however each of them ends" (
  written: List<(Bool, Ending)>,
) {
  var verse = ""
  for (has_words, ending) in written {
    verse.add(if has_words { "Daw'r llanw" } else { " " })
    verse.add(endings[ending])
  }

  expect count_lines(verse) == written.count(line => line.0)
}
