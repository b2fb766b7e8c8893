// The words and phrases that the coach doesn't mind being skipped, and where they stand in a text.
import unicode
import ./glyphs { Glyph, is_apostrophe, is_hyphen }
import ./partings { parting_at, with_parts_joined, with_plain_hyphens }
import ./views { View }
import ./word_lists { conditions, contraction, hedges, negations }

// It may be a single word. The words are normalized, and at least one is listed.
pub type Phrase { words: List<Text> }

// Case doesn't matter in a phrase, and nor does the kind of apostrophe or hyphen.
fn normalized(char: Char) -> Char {
  if is_apostrophe(char) { '\'' } else if is_hyphen(char) { '-' } else { unicode.fold_char(char) }
}

fn is_letter(char: Char) -> Bool { unicode.is_letter(char) and not is_apostrophe(char) }

fn is_negation(word: Str) -> Bool { negations.has(word) or word.ends_with(contraction) }

fn is_listed(word: Str) -> Bool {
  is_negation(word) or conditions.has(word) or hedges.has(word)
}

fn normalized_word(typed: Str) -> Text {
  word = unicode.trim_where(typed, char => not (is_letter(char) or unicode.is_digit(char)))
  word.char_list().map(char => "{normalized(char)}").join("")
}

pub Phrase is Shown {
  fn text(self) -> Text { @words.join(" ") }
}

pub Phrase is FromText {
  misfit = "has to have a word from README.md's lists of flagged words"

  fn read(text: Str) -> Phrase? {
    words = unicode
      .split_where(text, char => char.is_space())
      .map(typed => normalized_word(typed))
      .filter(word => not word.is_empty())
    if words.any(word => is_listed(word)) { Phrase { words } } else { none }
  }
}

pub fn Phrase.has_negation(self) -> Bool { @words.any(word => is_negation(word)) }

// If the text spells the word from `start`, returns where it ends. As for a flag, a hyphen or a
// footnote may part it.
fn word_end(text: [Glyph], start: Size, word: Str, may_be_parted: Bool) -> Size? {
  var at = start
  for char in word.chars {
    if may_be_parted and start < at < text.size and parting_at(text, at) is some(parting) {
      at += parting.size()
    }

    if normalized(try text.get(at)?.char) != char { return none }
    at += 1
  }

  at
}

fn Phrase.end_from(self, text: [Glyph], start: Size) -> Size? {
  var at = start
  for index, word in @words {
    if index > 0 {
      gap = try text[at..].find_where(glyph => not glyph.char.is_space())
      if gap == 0 { return none }
      at += gap
    }

    at = try (word_end(text, at, word, may_be_parted: true)
      else word_end(text, at, word, may_be_parted: false))
  }

  at
}

// Says whether a word's `edge` and the `other` character could be in one word. A footnote's mark
// isn't part of a word, whether it's raised or is a number after a letter.
fn runs_into(text: [Glyph], edge: Size, other: Int) -> Bool {
  beside = text.get(other) else return false
  beside.is_raised == text[edge].is_raised
    and (is_letter(beside.char) or (beside.char.is_digit() and text[edge].char.is_digit()))
}

// Says whether a mark links more to a word's edge, as in "you're", "will- ing" or "5,000". `step`
// is 1 at its end, and -1 at its start.
fn is_linked(text: [Glyph], edge: Size, step: Int) -> Bool {
  mark = text.get(edge + step)?.char else return false
  if parting_at(text, min(edge + step, edge + 2 * step)) == :line_hyphen {
    return runs_into(text, edge, edge + 3 * step)
  }

  (normalized(mark) is '\'' | '-' or (mark is ',' | '.' and text[edge].char.is_digit()))
    and runs_into(text, edge, edge + 2 * step)
}

// A single word is found wherever it could be flagged, but a phrase's words have to be whole.
fn Phrase.stops_at(self, text: [Glyph], edge: Size, step: Int) -> Bool {
  not runs_into(text, edge, edge + step) and (@words.size == 1 or not is_linked(text, edge, step))
}

fn positions_of(text: [Glyph], phrases: [Phrase]) -> List<Size> {
  var positions = List<Size>()
  for phrase in phrases {
    for start in 0..text.size {
      end = phrase.end_from(text, start) else continue
      if phrase.stops_at(text, start, -1) and phrase.stops_at(text, end - 1, 1) {
        for at in start..end { positions.push(at) }
      }
    }
  }

  positions
}

// Returns the position of each character that's part of one of the phrases. Hyphens count as they
// do for flags.
pub fn positions_in(text: [Glyph], phrases: [Phrase], view: View = :written) -> List<Int> {
  viewed = view.applied_to(text)
  plain = with_plain_hyphens(viewed.glyphs)
  joined = with_parts_joined(plain.glyphs)
  var found = positions_of(plain.glyphs, phrases)
  if joined.glyphs.size < plain.glyphs.size {
    found.append(joined.sources(positions_of(joined.glyphs, phrases)))
  }

  viewed.sources(plain.sources(found.sorted())).map(at => Int(at))
}
