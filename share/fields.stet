// What people may type. A form shows the message that follows each `where`.
import unicode

pub fn is_filled(text: Str, most: Int) -> Bool {
  not unicode.trim(text).is_empty() and text.char_count() <= most
}

pub type Title = Text where is_filled(it, 120), "Enter a title of up to 120 characters."
pub type Theme = Text where is_filled(it, 80), "Enter a theme of up to 80 characters."
pub type Notes = Text where it.char_count() <= 5_000, "Keep this to 5,000 characters."
pub type LineLimit = Int where 1 <= it <= 1_000, "Choose a limit from 1 to 1,000 lines."
