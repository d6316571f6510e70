// A poem as its judges read it, with nothing that says whose it is.
import unicode
import ./fields { Title, is_filled }

pub type PenName = Text where is_filled(it, 40), "Enter a pen name of up to 40 characters."
pub type Verse = Text where is_filled(it, 60_000), "Enter a poem of up to 60,000 characters."

pub data Poem { pen_name: PenName, title: Title, verse: Verse }

// Two names have the same key if they differ only in their capitals, or in what a page doesn't
// show: invisible characters, and which spaces are between the words.
pub fn name_as_read(name: Str) -> Text {
  var visible = ""
  for c in name.chars {
    if unicode.is_default_ignorable(c) { continue }
    visible.push_char(if c.is_space() { ' ' } else { c })
  }

  unicode.name_key(visible.words().list().join(" "))
}

expect name_as_read(" GŴR\u{200b}\u{a0}y \tLlan") == "gŵr y llan"

// The blank lines between stanzas don't count.
pub fn count_lines(verse: Str) -> Int {
  verse.lines().count(line => not unicode.trim(line).is_empty())
}

expect count_lines("un\ndau\n\n \u{a0}\ntri\n") == 3
expect count_lines("un\r\n\r\ndau") == 2
