// Tests write highlighted text between stars, as in "It *will* not *work*", and hidden or deleted
// text between tildes. A blank that a test fills in is written "___".
import ./glyphs { Glyph }

pub fn starred(text: Str) -> List<Glyph> {
  var written = List<Glyph>(), is_highlighted = false, is_removed = false
  for char in text.chars {
    if char == '*' {
      is_highlighted = not is_highlighted
    } else if char == '~' {
      is_removed = not is_removed
    } else {
      written.push(Glyph {
        char,
        is_highlighted: is_highlighted and not char.is_space(),
        is_removed,
      })
    }
  }

  written
}

pub fn marked(text: Str, is_highlighted: Bool) -> Text {
  if is_highlighted { "*{text}*" } else { text }
}

pub fn filled(template: Str, text: Str) -> Text { template.replace("___", text) }
