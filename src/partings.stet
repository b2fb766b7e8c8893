// A parting is a hyphen or a footnote that may stand inside a word. The checks see past one in two
// ways, and need both, since each finds words that the other misses:
// - `skipped_parted_words` tries one parting at a time, of any kind, and only asks whether its two
//   halves spell a listed word. Only that finds "nev-er", "NEV- ER" and "nev<sup>a</sup>er".
// - `with_parts_joined` closes up all the line hyphens at once, and every check is then run again.
//   Only that finds "im- pos- sible" and "un- safe". It leaves the other kinds, since they often
//   stand between two words, as in "in-depth".
import unicode
import ./glyphs { Glyph, is_hyphen }
import ./mapped_text { MappedText }
import ./spelling { first_letters, is_raised_letter }

pub type Parting =
  | bare_hyphen  // "nev-er"
  | line_hyphen  // "nev- er", as a PDF leaves it. A lower-case letter follows the gap.
  | spaced_hyphen  // "NEV- ER", or any other hyphen before a gap.
  | footnote(letter_count: Size)  // "nev<sup>a</sup>er"

// Returns the parting that begins here. Other hyphens than the keyboard's only count after
// `with_plain_hyphens`.
pub fn parting_at(text: [Glyph], at: Int) -> Parting? {
  glyph = try text.get(at)
  if glyph.char == '-' {
    if text.get(at + 1)?.char is not some(' ' | '\n') { return :bare_hyphen }
    if text.get(at + 2) is some(next) and unicode.is_lower(next.char) { return :line_hyphen }
    return :spaced_hyphen
  }

  is_footnote = is_raised_letter(glyph) and text.get(at - 1)?.is_raised == false
  if is_footnote { :footnote(letter_count: first_letters(text[at..]).size) } else { none }
}

pub fn Parting.size(self) -> Size {
  match self {
    :bare_hyphen => 1
    :line_hyphen | :spaced_hyphen => 2
    :footnote(letter_count) => letter_count
  }
}

// Every hyphen becomes the keyboard's, and so does a soft one before a space or a line's end. A
// view can have several spaces after one, and only the first is kept.
pub fn with_plain_hyphens(text: [Glyph]) -> MappedText {
  var plain = MappedText {}
  for at, glyph in text {
    if glyph.char.is_space()
        and plain.glyphs.last_items(2) is [mark, gap]
        and mark.char == '-'
        and gap.char.is_space() {
      continue
    }

    hyphen = Glyph { ..glyph, char: '-' }
    plain.push(if is_hyphen(glyph.char) { hyphen } else { glyph }, at)
    if glyph.detail == :before_soft_hyphen and text.get(at + 1)?.char.is_space() == true {
      plain.push(hyphen, at)
    }
  }

  plain
}

// A line hyphen is only closed up after a letter, so "5- fold" stays as it is.
fn is_closed_up(text: [Glyph], hyphen: Int) -> Bool {
  parting_at(text, hyphen) == :line_hyphen
    and hyphen > 0
    and unicode.is_letter(text[hyphen - 1].char)
}

// Closes up each word that lines have parted, so "im- pos- sible" becomes "impossible".
pub fn with_parts_joined(text: [Glyph]) -> MappedText {
  var joined = MappedText {}, at = 0
  while at < text.size {
    if is_closed_up(text, at) {
      at += Parting.line_hyphen.size()
    } else {
      joined.push(text[at], at)
      at += 1
    }
  }

  joined
}

// Adds the hyphens and gaps that `with_parts_joined` took out to the positions of a word's letters.
pub fn with_partings(text: [Glyph], word: [Size]) -> List<Size> {
  var written = List<Size>()
  for at in word {
    if not written.is_empty() and is_closed_up(text, at - 2) { written.extend([at - 2, at - 1]) }
    written.push(at)
  }

  written
}
