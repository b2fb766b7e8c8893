// Tests write highlighted text between stars, as in "It *will* not *work*".
import ./glyphs { Glyph }

pub fn starred(text: Str) -> List<Glyph> {
  var marked = List<Glyph>(), is_highlighted = false
  for char in text.chars {
    if char == '*' {
      is_highlighted = not is_highlighted
    } else {
      marked.push(Glyph { char, is_highlighted: is_highlighted and not char.is_space() })
    }
  }

  marked
}
