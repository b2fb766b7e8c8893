// Finds where the reading makes one sentence out of parts of two.
import ./glyphs { Glyph, has_spoken }

// Says whether the reading leaves one sentence before its end and enters the other after its start,
// so that a listener hears them as one.
fn are_spliced(first: [Glyph], second: [Glyph]) -> Bool {
  first.last_where(glyph => glyph.is_in_word())?.is_highlighted == false
    and second.first_where(glyph => glyph.is_in_word())?.is_highlighted == false
}

// Says of each sentence whether it's unread, and lies between two that are spliced.
pub fn find_passed_over(all_sentences: [List<Glyph>]) -> List<Bool> {
  var is_passed = List.filled(all_sentences.size, false), last_spoken: Size? = none
  for index, sentence in all_sentences {
    if not has_spoken(sentence) { continue }

    if last_spoken is some(last) and are_spliced(all_sentences[last], sentence) {
      for between in last + 1..index { is_passed[between] = true }
    }

    last_spoken = index
  }

  is_passed
}
