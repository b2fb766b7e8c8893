// Compares letters with the listed words, and tells where a word stops.
import unicode
import ./glyphs { Glyph, full_text, is_apostrophe }

// Gives each character one byte, so that a sentence can be compared with the listed words. A letter
// that isn't ASCII becomes an underscore.
pub fn fold(char: Char) -> u8 {
  // Case and the style of an apostrophe don't matter, and only a letter can join two words.
  claim if char is 'a'..='z' { result == Int(char) }
  claim if char is 'A'..='Z' { result == Int(char) + 32 }
  claim if char is '\'' | '’' { result == '\'' }
  claim if is_folded_letter(result) { char is 'a'..='z' | 'A'..='Z' or unicode.is_letter(char) }

  if is_apostrophe(char) { return '\'' }
  if char is 'a'..='z' | 'A'..='Z' { return u8(Int(char)).lower_ascii() }
  if unicode.is_letter(char) { '_' } else if char == '-' { '-' } else { ' ' }
}

pub spec fn is_folded_letter(byte: u8) -> Bool { 'a' <= byte <= 'z' or byte == '_' }

pub fn spells_one_of(word: [Glyph], listed: [Text]) -> Bool {
  listed.has(full_text(word).lower_ascii())
}

// A digit isn't a letter, so a footnote's number doesn't hide the word that it follows.
fn is_letter_at(folded: [u8], at: Int) -> Bool { folded.get(at) is some('a'..='z' | '_') }

// Says whether a word goes on past its `edge`. A raised letter beside it may be a footnote's.
pub fn goes_on(sentence: [Glyph], folded: [u8], edge: Int, beside: Int) -> Bool {
  is_letter_at(folded, beside) and (not sentence[beside].is_raised or sentence[edge].is_raised)
}

pub fn is_raised_letter(glyph: Glyph) -> Bool {
  glyph.is_raised and fold(glyph.char) is 'a'..='z' | '_'
}

fn are_level_letters(a: Glyph, b: Glyph) -> Bool {
  unicode.is_letter(a.char) and unicode.is_letter(b.char) and a.is_raised == b.is_raised
}

// Returns the letters that text opens with, which are either all raised or all on the line.
pub fn first_letters(text: [Glyph]) -> [Glyph] {
  text[..text.find_where(glyph => not are_level_letters(glyph, text[0])) else text.size]
}

pub fn last_letters(text: [Glyph]) -> [Glyph] {
  before = text.find_last_where(glyph => not are_level_letters(glyph, text[text.size - 1]))
    else return text
  text[before + 1..]
}
