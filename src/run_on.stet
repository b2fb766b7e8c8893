// Guesses whether what was taken for a citation is really the start of a sentence that goes on in
// the passage. The guess only affects the flags, and never the script or the timing.
import unicode
import ./cards { Card }
import ./citations { has_digit, is_lower_case, is_marked_like_citation }
import ./glyphs { Glyph, full_text, spoken_words }
import ./word_lists { joining_words, sentence_openers }

pub fn may_run_on(card: Card) -> Bool {
  if card.citation.is_empty() { return false }

  first = card.passage.first_where(glyph => glyph.is_in_word()) else return false

  // A second line may be an aside in the middle of the sentence.
  may_lead_into(card.citation, first.char)
    or (card.second_line_at is some(at) and may_lead_into(card.citation[..at], first.char))
}

// `first` is the passage's first letter or digit.
fn may_lead_into(citation: [Glyph], first: Char) -> Bool {
  if is_worded_like_sentence(full_text(citation)) { return true }
  if is_marked_like_citation(citation) { return unicode.is_lower(first) }

  // Only a digit made this line the citation, so where there's doubt, it goes on.
  not (ends_like_citation(full_text(citation)) and unicode.is_upper(first))
}

// Says whether text opens as a sentence does, or breaks off in the middle of one.
fn is_worded_like_sentence(text: Str) -> Bool {
  words = spoken_words(text)
  first = words.first() else return false
  sentence_openers.has(first.trim_prefix("“").trim_prefix("\"").lower_ascii())
    or joining_words.has(words[words.size - 1])
}

// Says whether text ends with a bracket, or with a name and a date, as in "of Energy 21".
fn ends_like_citation(text: Str) -> Bool {
  text.trim_suffix(".").bytes.last() is some(')' | ']')
    or (spoken_words(text).last_items(2) is [name, date]
      and not is_lower_case(name)
      and has_digit(date))
}
