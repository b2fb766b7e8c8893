// Splits a passage into sentences. A false boundary could part a negation from the words that it
// governs, so where there's doubt, the sentence goes on.
import unicode
import ./glyphs { Glyph, full_text }

// A capitalized word this short, before a period, may be an abbreviation such as "Sen." or "Corp."
const max_short_word_size = 4

const other_abbreviations = """
  admin al amend approx art assoc ca calif cf ch co const dept eg envtl esp est etc excl fig govt ie
  incl messrs para pp sec sq subsec univ viz vol vs
  """

fn is_closer(char: Char) -> Bool { char is '"' | '\'' | '”' | '’' | ')' | ']' }
fn is_opener(char: Char) -> Bool { char is '"' | '\'' | '“' | '‘' }

// `word` is what comes before the period.
fn may_be_abbreviation(word: [Glyph]) -> Bool {
  start = if word.find_last_where(glyph => not unicode.is_letter(glyph.char)) is some(at) {
    at + 1
  } else {
    0
  }

  letters = word[start..]
  before = word[..start].last()?.char
  if start > 1 and letters.size == 1 and before is some('\'' | '’') {
    // "It won't." is a whole sentence, but "Gov't." and "Nat'l." are abbreviations.
    ending = (word[start - 2].char.lower_ascii(), letters[0].char.lower_ascii())
    return ending is not (('n', 't') | (_, 's' | 'd' | 'm'))
  }

  word.is_empty()
    or letters.size == 1
    or before == '.'
    or (1 <= letters.size <= max_short_word_size and unicode.is_upper(letters[0].char))
    or other_abbreviations.words().has(full_text(letters).lower_ascii())
}

// Says whether text with no spaces ends in a word such as "2" or "1.1", and not "$2" or "3:1".
fn ends_in_single_digits(text: [Glyph]) -> Bool {
  start =
    text.find_last_where(glyph => glyph.char is not ('0'..='9' | '.')).map(at => at + 1) else 0
  is_whole_word = match text[..start].last_items(2).map(glyph => glyph.char) {
    ['0'..='9', ',' | ':'] => false
    [mark] | [_, mark] => is_opener(mark) or mark is '(' | '[' | '—' | ',' | ':' | ';'
    else => true
  }

  is_whole_word and full_text(text[start..]).split('.').all(digits => digits.size == 1)
}

// Says whether a word such as "2." or "iv." numbers an item of a list. `before` is the text so far.
fn is_item_number(before: [Glyph], word: [Glyph]) -> Bool {
  if word.last()?.char != '.' { return false }

  number = word[..word.size - 1]
  is_number = (number.size <= 2 and number.all(glyph => glyph.char.is_digit()))
    or number.all(glyph => glyph.char is 'i' | 'v' | 'x')
  is_number and match before.last_items(2).map(glyph => glyph.char) {
    [] | [_, '\n'] | [':' | ';' | '.', _] => true
    else => false
  }
}

spec fn has_stop(text: [Glyph]) -> Bool {
  any glyph in text { glyph.char is '.' | '!' | '?' }
}

fn ends_sentence(word: [Glyph]) -> Bool {
  claim if result { has_stop(word) }

  last = word.find_last_where(glyph => not is_closer(glyph.char)) else return false
  match word[last].char {
    '?' => true
    '!' => not full_text(word).contains("Yahoo!")
    '.' => not may_be_abbreviation(word[..last])
      and not ends_in_single_digits(word[..last])
      and word.get(last - 1)?.char != '…'
    else => false
  }
}

fn starts_sentence(rest: [Glyph]) -> Bool {
  rest.first_where(glyph => not is_opener(glyph.char)) is some(first)
    and unicode.is_upper(first.char)
}

spec fn is_finished(sentence: [Glyph]) -> Bool {
  has_stop(sentence) and sentence.last() is some(last) and last.char.is_space()
}

// The end of a paragraph isn't enough to end a sentence, since text that's pasted from a PDF has
// one on every line, and a list may finish the sentence that introduces it.
pub fn split(passage: [Glyph]) -> List<List<Glyph>> {
  // Every character is in exactly one sentence.
  claim result.flat_map(sentence => sentence) == passage

  // A sentence never ends in the middle of a word, or without a stop, unless the passage does.
  claim every index in 0..result.size - 1 { is_finished(result[index]) }

  var sentences = List<List<Glyph>>(), start = 0, word_start = 0, open_brackets = 0
  for at, glyph in passage {
    invariant start <= word_start <= at
      and sentences.flat_map(sentence => sentence) == passage[..start]
    invariant every sentence in sentences { is_finished(sentence) }

    if glyph.char is '(' | '[' { open_brackets += 1 }
    if glyph.char is ')' | ']' and open_brackets > 0 { open_brackets -= 1 }
    if glyph.char == '\n' { open_brackets = 0 }
    if not glyph.char.is_space() { continue }

    if open_brackets == 0
        and ends_sentence(passage[word_start..at])
        and not is_item_number(passage[..word_start], passage[word_start..at])
        and starts_sentence(passage[at + 1..]) {
      sentences.push(passage[start..at + 1])
      start = at + 1
    }

    word_start = at + 1
  }

  if start < passage.size { sentences.push(passage[start..]) }
  sentences
}
