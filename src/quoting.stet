// Finds the word that a flag's reason quotes.
import unicode
import ./glyphs { Glyph, glyphs_at }
import ./partings { parting_at }
import ./spelling { fold, is_raised_letter, last_letters, spells_one_of }
import ./word_lists { conditions, hedges, negations }

// Text that has lost its spaces is one long word, which would otherwise be quoted for every flag.
const max_quoted_reach = 30

// Returns the positions of the word that a flag points into. It leaves out raised letters, unless
// it needs them.
pub fn word_around(sentence: [Glyph], at: Size) -> List<Size> {
  require at <= sentence.size
  claim never panics
  claim terminates

  whole = letters_around(sentence, at)
  if sentence.get(at)?.is_raised == true { return whole }

  before = sentence[..at].last_items(max_quoted_reach)
  after = sentence[at..].first_items(max_quoted_reach)
  start = before.find_last_where(is_raised_letter).map(mark => at - before.size + mark + 1) else 0
  end = after.find_where(is_raised_letter).map(mark => at + mark) else sentence.size
  between_marks: List<Size> =
    letters_around(sentence[start..end], at - start).map(each => start + each)
  unmarked = whole.filter(each => not is_raised_letter(sentence[each]))
  [between_marks[..], unmarked[..], whole[..]].first_where(
    word => spells_listed_word(glyphs_at(sentence, word))
  ) else between_marks[..]
}

fn spells_listed_word(word: [Glyph]) -> Bool {
  spells_one_of(word, negations) or spells_one_of(word, conditions) or spells_one_of(word, hedges)
}

fn letters_around(sentence: [Glyph], at: Size) -> List<Size> {
  require at <= sentence.size
  claim never panics
  claim terminates

  first = max(at - max_quoted_reach, 0)
  last = min(at + max_quoted_reach, sentence.size)
  var start = at, end = at
  while start > first and unicode.is_letter(sentence[start - 1].char) { start -= 1 }
  while end < last and continues_word(sentence, end) { end += 1 }
  List.filled_by(end - start, offset => start + offset)
}

fn continues_word(sentence: [Glyph], at: Size) -> Bool {
  unicode.is_letter(sentence[at].char)
    or (fold(sentence[at].char) == '\''
      and sentence.get(at + 1) is some(next)
      and unicode.is_letter(next.char))
    or parting_at(sentence, at) == :line_hyphen
    or parting_at(sentence, at - 1) == :line_hyphen
}

// Two flags are on the same word if this is the same for both.
pub fn word_start(sentence: [Glyph], at: Size) -> Int {
  at - last_letters(sentence[..at].last_items(max_quoted_reach)).size
}
