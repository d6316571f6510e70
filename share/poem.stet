// A poem as its judges read it, with nothing that says whose it is.
import unicode
import ./fields { Title, is_filled }
import ./visible { is_drawn, is_visible }

pub type PenName = Text where is_filled(it, 40), "Enter a pen name of up to 40 characters."
pub type Verse = Text where is_filled(it, 60_000), "Enter a poem of up to 60,000 characters."

pub data Poem { pen_name: PenName, title: Title, verse: Verse }

// Two names have the same key if they differ only in their capitals, or in what a page doesn't
// show: invisible characters, and which spaces are between the words.
pub fn name_as_read(name: Str) -> Text {
  var visible = ""
  for c in name.chars {
    if unicode.is_default_ignorable(c) { continue }
    visible.push_char(if c.is_space() { ' ' } else { c })
  }

  unicode.name_key(visible.words().list().join(" "))
}

expect name_as_read(" GŴR\u{200b}\u{a0}y \tLlan") == "gŵr y llan"

// Whether the name could look like one that has another key, by a character that's unseen and that
// the key keeps, or by one that reorders the rest. Such a name is refused, since a stricter key
// would stop a release from starting on pen names that are already saved.
pub fn has_hidden_character(name: Str) -> Bool {
  name.chars.any(c => {
    is_allowed_for = c.is_space() or unicode.is_default_ignorable(c)
    unicode.category(c) is :control or sets_direction(c) or not (is_drawn(c) or is_allowed_for)
  })
}

fn sets_direction(c: Char) -> Bool {
  c is '\u{61c}' | '\u{200e}' | '\u{200f}' | '\u{202a}'..='\u{202e}' | '\u{2066}'..='\u{2069}'
}

// A poem is shown and counted by these. Pasted text can have any of Unicode's line endings.
pub fn lines_of(verse: Str) -> List<Str> {
  verse.lines().flat_map(
    line => unicode.split_where(line, c => c is '\u{b}'..='\r' | '\u{85}' | '\u{2028}' | '\u{2029}')
  )
}

expect lines_of("un\r\n\r\ndau\u{2028}\u{2028}tri\n") == ["un", "", "dau", "", "tri"]

// The blank lines between stanzas don't count.
pub fn count_lines(verse: Str) -> Int { lines_of(verse).count(line => is_visible(line)) }

expect count_lines("un\ndau\n\n \u{a0}\ntri\n") == 3
expect count_lines("un\r\n\r\ndau") == 2
