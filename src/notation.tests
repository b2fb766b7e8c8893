// Tests write highlighted text between stars, as in "It *will* not *work*", and hidden or deleted
// text between tildes.
import ./glyphs { Glyph }

pub fn starred(text: Str) -> List<Glyph> {
  var marked = List<Glyph>(), is_highlighted = false, is_removed = false
  for char in text.chars {
    if char == '*' {
      is_highlighted = not is_highlighted
    } else if char == '~' {
      is_removed = not is_removed
    } else {
      marked.push(Glyph {
        char,
        is_highlighted: is_highlighted and not char.is_space(),
        is_removed,
      })
    }
  }

  marked
}
