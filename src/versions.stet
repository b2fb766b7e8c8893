// Makes other versions of a text, in which the checks can see a word that was hidden from them.
import unicode
import ./glyphs { Glyph, is_hyphen }

// Text that was made from another. `positions` says where each character came from, and one that
// was added has a neighbor's.
pub data MappedText { glyphs: List<Glyph> = [], positions: List<Size> = [] }

fn MappedText.push(edit self, glyph: Glyph, at: Size) {
  @glyphs.push(glyph)
  @positions.push(at)
}

// Returns where some of the characters came from, each once.
pub fn MappedText.sources(self, positions: [Size]) -> List<Size> {
  var sources = positions.map(at => @positions[at])
  sources.dedup()
  sources
}

// The ways to look at hidden and crossed-out text, which is in brackets here.
pub type View =
  | written    // "[soon]never" is "soonnever".
  | remaining  // "nev[a]er" is "never".
  | spaced     // "will[ soon]never" is "will never".
  | apart      // "[might]will" is "might will".

pub spec fn remaining_positions(text: [Glyph]) -> [Int] {
  claim result.size == text.filter(glyph => not glyph.is_removed).size
  claim if every glyph in text { not glyph.is_removed } { result == range_list(0, text.size) }

  last = text.last() else return []
  earlier = remaining_positions(text[..text.size - 1])
  if last.is_removed { earlier } else { earlier + [text.size - 1] }
}

pub spec fn is_remainder_of(mapped: MappedText, text: [Glyph]) -> Bool {
  mapped.glyphs == text.filter(glyph => not glyph.is_removed)
    and mapped.positions == remaining_positions(text)
}

fn View.keeps(self, glyph: Glyph) -> Bool {
  match self {
    :written | :apart => true
    :remaining => not glyph.is_removed
    :spaced => not (glyph.detail == :added_space or (glyph.is_removed and glyph.is_in_word()))
  }
}

fn keeping(text: [Glyph], view: View) -> MappedText {
  claim if view == :remaining { is_remainder_of(result, text) }

  var kept = MappedText {}
  for at, glyph in text {
    if view.keeps(glyph) { kept.push(glyph, at) }
  }

  kept
}

fn with_removed_apart(text: [Glyph]) -> MappedText {
  var apart = MappedText {}
  for at, glyph in text {
    if text.get(at - 1) is some(last)
        and last.is_removed != glyph.is_removed
        and last.is_in_word()
        and glyph.is_in_word() {
      apart.push(Glyph { char: ' ', is_highlighted: false }, at)
    }

    apart.push(glyph, at)
  }

  apart
}

pub fn View.applied_to(self, text: [Glyph]) -> MappedText {
  claim if self == :remaining { is_remainder_of(result, text) }

  if self == :apart { with_removed_apart(text) } else { keeping(text, self) }
}

// Every hyphen becomes the keyboard's, and so does a soft one before a space or a line's end. A
// view can have several spaces after one, and only the first is kept.
pub fn with_plain_hyphens(text: [Glyph]) -> MappedText {
  var plain = MappedText {}
  for at, glyph in text {
    if glyph.char.is_space()
        and plain.glyphs.last_items(2) is [mark, gap]
        and mark.char == '-'
        and gap.char.is_space() {
      continue
    }

    hyphen = Glyph { ..glyph, char: '-' }
    plain.push(if is_hyphen(glyph.char) { hyphen } else { glyph }, at)
    if glyph.detail == :before_soft_hyphen and text.get(at + 1)?.char.is_space() == true {
      plain.push(hyphen, at)
    }
  }

  plain
}

// Says whether a plain hyphen here ends a line in the middle of a word.
pub fn is_line_hyphen(text: [Glyph], at: Int) -> Bool {
  text.get(at)?.char == '-'
    and text.get(at + 1)?.char is some(' ' | '\n')
    and text.get(at + 2) is some(next)
    and unicode.is_lower(next.char)
}

fn parts_letters(text: [Glyph], at: Int) -> Bool {
  is_line_hyphen(text, at) and at > 0 and unicode.is_letter(text[at - 1].char)
}

// Closes up each word that lines have parted, so "im- pos- sible" becomes "impossible".
pub fn with_parts_joined(text: [Glyph]) -> MappedText {
  var joined = MappedText {}
  for at, glyph in text {
    if not parts_letters(text, at) and not parts_letters(text, at - 1) { joined.push(glyph, at) }
  }

  joined
}

// Adds the hyphens and spaces between a word's parts to the positions of its letters.
pub fn with_partings(text: [Glyph], word: [Size]) -> List<Size> {
  var written = List<Size>()
  for at in word {
    if not written.is_empty() and parts_letters(text, at - 2) { written.extend([at - 2, at - 1]) }
    written.push(at)
  }

  written
}
