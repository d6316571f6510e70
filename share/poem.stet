// A poem as its judges read it, with nothing that says whose it is.
import unicode
import ./fields { Title, is_filled }

pub type PenName = Text where is_filled(it, 40), "Enter a pen name of up to 40 characters."
pub type Verse = Text where is_filled(it, 60_000), "Enter a poem of up to 60,000 characters."

pub data Poem { pen_name: PenName, title: Title, verse: Verse }

// The blank lines between stanzas don't count.
pub fn count_lines(verse: Str) -> Int {
  verse.lines().count(line => not unicode.trim(line).is_empty())
}

expect count_lines("un\ndau\n\n \u{a0}\ntri\n") == 3
expect count_lines("un\r\n\r\ndau") == 2
