// Text that remembers, for each character, whether it's highlighted. A cut can split a word.
import unicode

pub data Glyph { char: Char, is_highlighted: Bool }

pub fn Glyph.is_spoken(self) -> Bool { @is_highlighted and not @char.is_space() }

pub fn Glyph.is_in_word(self) -> Bool { unicode.is_letter(@char) or unicode.is_digit(@char) }

pub fn has_spoken(glyphs: [Glyph]) -> Bool { glyphs.any(glyph => glyph.is_spoken()) }

// Returns all of the text, on one line.
pub fn full_text(glyphs: [Glyph]) -> Text {
  var text = ""
  for glyph in glyphs {
    text.push_char(if glyph.char == '\n' { ' ' } else { glyph.char })
  }

  text
}

pub spec fn highlighted_codes(glyphs: [Glyph]) -> [Int] {
  glyphs
    .filter(glyph => glyph.is_highlighted and not glyph.char.is_space())
    .map(glyph => Int(glyph.char))
}

// Returns the highlighted text, on one line. Skipped letters close up, so "do[es]n't" is read as
// "don't", and any other gap becomes one space.
pub fn spoken_text(glyphs: [Glyph]) -> Text {
  // Spaces aside, it has every highlighted character, in order, and no other.
  claim utf8_chars(result).filter(code => code != ' ') == highlighted_codes(glyphs)

  var text = "", needs_space = false
  for at, glyph in glyphs {
    invariant utf8_chars(text).filter(code => code != ' ') == highlighted_codes(glyphs[..at])

    if glyph.is_spoken() {
      if needs_space and not text.is_empty() { text.push(' ') }
      text.push_char(glyph.char)
      needs_space = false
    } else if not unicode.is_letter(glyph.char) {
      needs_space = true
    }
  }

  text
}

pub fn is_word_break(char: Char) -> Bool { char.is_space() or char == '—' }

// Splits text into the words that are timed.
pub fn spoken_words(text: Str) -> List<Str> {
  unicode.split_where(text, char => is_word_break(char)).filter(part => {
    part.char_list().any(char => unicode.is_letter(char) or unicode.is_digit(char))
  })
}
