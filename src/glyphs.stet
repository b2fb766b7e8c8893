// Text that remembers, for each character, whether it's highlighted. A cut can split a word.
import unicode

// Only the flags look at these. They share a field so that a Glyph fits in eight bytes.
pub type Detail =
  | plain
  | before_soft_hyphen
  | added_space  // The file doesn't have it. It parts deleted text from its replacement.

pub data Glyph {
  char: Char,
  is_highlighted: Bool,
  is_removed: Bool = false,  // It's hidden or deleted, and is only kept for the flags.
  is_raised: Bool = false,
  detail: Detail = :plain,
}

// It stands between two paragraphs.
pub const line_break = Glyph { char: '\n', is_highlighted: false }

pub fn Glyph.is_spoken(self) -> Bool { @is_highlighted and not @char.is_space() }

pub fn Glyph.is_remaining_ink(self) -> Bool { not @is_removed and not @char.is_space() }

pub fn Glyph.is_in_word(self) -> Bool { unicode.is_letter(@char) or unicode.is_digit(@char) }

pub fn has_spoken(glyphs: [Glyph]) -> Bool {
  claim result == (read_glyphs(glyphs).size > 0)

  glyphs.any(glyph => glyph.is_spoken())
}

pub fn glyphs_at(glyphs: [Glyph], positions: [Size]) -> List<Glyph> {
  positions.map(at => glyphs[at])
}

pub spec fn without_spaces(glyphs: [Glyph]) -> [Glyph] {
  glyphs.filter(glyph => not glyph.char.is_space())
}

// Returns text as if its hidden and deleted parts weren't there, with single spaces.
pub fn without_removed(glyphs: [Glyph]) -> List<Glyph> {
  claim without_spaces(result) == without_spaces(glyphs).filter(glyph => not glyph.is_removed)
  claim every at, glyph in result {
    if glyph.char.is_space() {
      0 < at < result.size - 1 and not result[at + 1].char.is_space()
    }
  }

  var remaining = List<Glyph>(), gap: Glyph? = none
  for glyph in glyphs {
    invariant gap?.char.is_space() != false

    if glyph.is_removed { continue }

    if glyph.char.is_space() {
      gap = glyph
    } else {
      if gap.take() is some(space) and not remaining.is_empty() { remaining.push(space) }
      remaining.push(glyph)
    }
  }

  remaining
}

pub spec fn whole_line(glyphs: [Glyph]) -> [u8] {
  glyphs.flat_map(glyph => if glyph.char == '\n' { " ".bytes } else { "{glyph.char}".bytes })
}

// Returns all of the text, on one line.
pub fn full_text(glyphs: [Glyph]) -> Text {
  claim result.bytes == whole_line(glyphs)

  var text = ""
  for glyph in glyphs {
    text.push_char(if glyph.char == '\n' { ' ' } else { glyph.char })
  }

  text
}

pub spec fn is_read(glyph: Glyph) -> Bool { glyph.is_highlighted and not glyph.char.is_space() }

pub spec fn read_glyphs(glyphs: [Glyph]) -> [Glyph] { glyphs.filter(glyph => is_read(glyph)) }

// Something other than a letter has been skipped since the last character that's read.
spec fn ends_in_gap(glyphs: [Glyph]) -> Bool {
  last = glyphs.last() else return false
  not is_read(last) and (not unicode.is_letter(last.char) or ends_in_gap(glyphs[..glyphs.size - 1]))
}

// The characters that are read, with one space for each gap between them.
pub spec fn spoken_line(glyphs: [Glyph]) -> [u8] {
  last = glyphs.last() else return []
  before = glyphs[..glyphs.size - 1]
  line = spoken_line(before)
  if not is_read(last) { return line }
  if line.size > 0 and ends_in_gap(before) {
    line + " ".bytes + "{last.char}".bytes
  } else {
    line + "{last.char}".bytes
  }
}

pub spec fn highlighted_codes(glyphs: [Glyph]) -> [Int] {
  glyphs
    .filter(glyph => glyph.is_highlighted and not glyph.char.is_space())
    .map(glyph => Int(glyph.char))
}

// Returns the highlighted text, on one line. Skipped letters close up, so "do[es]n't" is read as
// "don't", and any other gap becomes one space.
pub fn spoken_text(glyphs: [Glyph]) -> Text {
  // Spaces aside, it has every highlighted character, in order, and no other.
  claim utf8_chars(result).filter(code => code != ' ') == highlighted_codes(glyphs)

  // No word is split, and no two are run together.
  claim result.bytes == spoken_line(glyphs)

  var text = "", needs_space = false
  for at, glyph in glyphs {
    invariant utf8_chars(text).filter(code => code != ' ') == highlighted_codes(glyphs[..at])
    invariant text.bytes == spoken_line(glyphs[..at]) and needs_space == ends_in_gap(glyphs[..at])

    if glyph.is_spoken() {
      if needs_space and not text.is_empty() { text.push(' ') }

      // These two steps keep the proof quick.
      prove utf8_chars(text).filter(code => code != ' ') == highlighted_codes(glyphs[..at])
      proof utf8_push(text, Int(glyph.char))
      text.push_char(glyph.char)
      needs_space = false
    } else if not unicode.is_letter(glyph.char) {
      needs_space = true
    }
  }

  text
}

pub fn is_apostrophe(char: Char) -> Bool { char is '\'' | '’' | '‘' | 'ʼ' | '`' | '´' | '′' }

pub fn is_hyphen(char: Char) -> Bool { char is '-' | '\u{2010}' | '\u{2011}' }

pub fn is_word_break(char: Char) -> Bool { char.is_space() or char == '—' }

// Splits text into the words that are timed.
pub fn spoken_words(text: Str) -> List<Str> {
  unicode.split_where(text, char => is_word_break(char)).filter(part => {
    part.char_list().any(char => unicode.is_letter(char) or unicode.is_digit(char))
  })
}
