// Telling text that a page shows from text that only seems to be there.
import calls
import unicode

// Whether there's anything to see in the text. Use this and not `is_blank`, which knows only a few
// of the characters that a page doesn't draw.
pub fn is_visible(text: Str) -> Bool {
  // The rule for signing calls this too, so only this claim would notice if it let a blank by.
  claim if result { not text.is_blank() }

  for c in text.chars {
    if is_drawn(c) { return true }
  }

  false
}

// The three at the end are symbols that are drawn as nothing, such as a blank cell of braille.
pub fn is_drawn(c: Char) -> Bool {
  not c.is_space()
    and not unicode.is_default_ignorable(c)
    and unicode.category(c) is not :control | :format
    and c is not '\u{2800}' | '\u{fffc}' | '\u{1d159}'
}

// A mutation calls this on each field that has to be filled in. The fields' types can't test it,
// since they're saved, and so have to go on accepting all that they once did.
pub fn check_visible(text: Str, message: Str, field: Text? = none) {
  if not is_visible(text) { fail calls.invalid(message, field: field) }
}
