// Finds the cuts that may change what a passage said.
import unicode
import ./glyphs { Glyph, has_spoken }
import ./sentences
import ./word_lists { conditions, contraction, hedges, negations }

pub type Risk = negation | condition | hedge

// `at` is a position in the sentence, inside the word that's at fault.
pub data Flag { risk: Risk, at: Size }

pub data Finding { sentence: List<Glyph>, flags: List<Flag> }

// Gives each character one byte, so that a sentence can be compared with the listed words. A letter
// that isn't ASCII becomes an underscore.
fn fold(char: Char) -> u8 {
  if char is '\'' | '’' | '‘' | 'ʼ' | '`' | '´' | '′' { return '\'' }
  if char is 'a'..='z' | 'A'..='Z' { return u8(Int(char)).lower_ascii() }
  if unicode.is_letter(char) { '_' } else if char == '-' { '-' } else { ' ' }
}

// A digit isn't a letter, so a footnote's number doesn't hide the word that it follows.
fn is_letter_at(folded: [u8], at: Int) -> Bool { folded.get(at) is some('a'..='z' | '_') }

fn is_word_at(folded: [u8], at: Size, word: Str) -> Bool {
  folded[at..].starts_with(word)
    and not is_letter_at(folded, at + word.size)
    and (word == contraction or not is_letter_at(folded, at - 1))
}

// Returns where listed words begin, if any part of them is skipped, as in "can[not]".
fn skipped_words(sentence: [Glyph], listed: [Text]) -> List<Size> {
  folded = sentence.map(glyph => fold(glyph.char))
  var found = List<Size>()
  for at in 0..sentence.size {
    is_skipped = listed.any(word => {
      is_word_at(folded, at, word)
        and sentence[at..at + word.size].any(glyph => not glyph.is_highlighted)
    })

    if is_skipped { found.push(at) }
  }

  found
}

fn is_month_at(sentence: [Glyph], at: Size) -> Bool {
  sentence[at..].first_items(4).map(glyph => glyph.char) is ['M', 'a', 'y', ' ' | ',' | '.']
}

fn flags_of(risk: Risk, positions: [Size]) -> List<Flag> { positions.map(at => Flag { risk, at }) }

fn spoken_sentence_flags(sentence: [Glyph]) -> List<Flag> {
  flags_of(:negation, skipped_words(sentence, negations))
    + flags_of(:condition, skipped_words(sentence, conditions))
    + flags_of(:hedge, skipped_words(sentence, hedges).filter(at => not is_month_at(sentence, at)))
}

pub fn check(passage: [Glyph]) -> List<Finding> {
  var findings = List<Finding>()
  for sentence in sentences.split(passage) {
    if not has_spoken(sentence) { continue }

    flags = spoken_sentence_flags(sentence)
    if not flags.is_empty() { findings.push(Finding { sentence, flags }) }
  }

  findings
}

// Returns the whole word that a flag points into.
pub fn word_around(sentence: [Glyph], at: Size) -> [Glyph] {
  var start = at, end = at
  while start > 0 and unicode.is_letter(sentence[start - 1].char) { start -= 1 }
  while end < sentence.size and continues_word(sentence, end) { end += 1 }
  sentence[start..end]
}

fn continues_word(sentence: [Glyph], at: Size) -> Bool {
  unicode.is_letter(sentence[at].char)
    or (fold(sentence[at].char) == '\''
      and sentence.get(at + 1) is some(next)
      and unicode.is_letter(next.char))
}
