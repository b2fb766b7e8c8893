// Finds cards that cut the same passage. This module is never given a claim or a citation.
import unicode
import ./glyphs { Glyph, full_text, has_spoken }

// Unrelated sources often share a shorter phrase, such as the name of a treaty.
const min_shared_words = 10

// A word's position, among all of the passages.
data Place { card: Size, word: Size }

// A run of words that has appeared before.
data Repeat { earlier: Place, later: Place, size: Size }

// What a card has in common with earlier ones. Each map goes from a card's index to a number of
// words, and a word is counted once, for the first card that has it or reads it.
pub data Overlap { shared: Map<Size, Int> = Map(), reread: Map<Size, Int> = Map() }

// The run is at this place, and is ten words long or else the whole passage.
spec fn has_run(passages: [List<Text>], place: Place, run: [Text]) -> Bool {
  place.card < passages.size
    and place.word + run.size <= passages[place.card].size
    and passages[place.card][place.word..place.word + run.size] == run
    and (run.size == 10 or 0 < run.size == passages[place.card].size)
}

spec fn is_real(passages: [List<Text>], repeat: Repeat) -> Bool {
  repeat.earlier.card < repeat.later.card < passages.size
    and repeat.later.word + repeat.size <= passages[repeat.later.card].size
    and has_run(
      passages,
      repeat.later,
      passages[repeat.later.card][repeat.later.word..repeat.later.word + repeat.size],
    )
    and has_run(
      passages,
      repeat.earlier,
      passages[repeat.later.card][repeat.later.word..repeat.later.word + repeat.size],
    )
}

// A passage that's too short for a full run only matches as a whole.
fn find_repeats(passages: [List<Text>]) -> List<Repeat> {
  // Two cards are only linked by text that's in both passages: ten words, or the whole of each.
  claim every repeat in result { is_real(passages, repeat) }

  var first_seen = Map<[Text], Place>(), repeats = List<Repeat>()
  for card, words in passages {
    invariant every run, place in first_seen { place.card < card and has_run(passages, place, run) }

    if words.is_empty() { continue }

    size = min(words.size, min_shared_words)
    for word in 0..words.size - size + 1 {
      later = Place { card, word }
      earlier = first_seen.get_or_insert(words[word..word + size], later)
      if earlier.card != card { repeats.push(Repeat { earlier, later, size }) }
    }
  }

  repeats
}

fn is_in_word_at(passage: [Glyph], at: Int) -> Bool { passage.get(at)?.is_in_word() == true }

// Says whether punctuation stands inside a word here, as in "don't", "1,000" and "U.S".
fn is_inner_mark(passage: [Glyph], at: Size) -> Bool {
  if not is_in_word_at(passage, at - 1) or not is_in_word_at(passage, at + 1) { return false }

  is_in_number = passage[at - 1].char.is_digit() and passage[at + 1].char.is_digit()
  is_in_initials = not is_in_word_at(passage, at - 2) and not is_in_word_at(passage, at + 2)
  match passage[at].char {
    '\'' | '’' => true
    ',' => is_in_number
    '.' => is_in_number or is_in_initials
    else => false
  }
}

fn split_words(passage: [Glyph]) -> List<[Glyph]> {
  var words = List<[Glyph]>(), start = 0
  for at in 0..=passage.size {
    if is_in_word_at(passage, at) or is_inner_mark(passage, at) { continue }

    if start < at { words.push(passage[start..at]) }
    start = at + 1
  }

  words
}

// Copies of a source often differ in their punctuation, spacing and case, so those are ignored.
fn word_key(word: [Glyph]) -> Text {
  unicode.lower(full_text(word.filter(glyph => glyph.is_in_word())))
}

fn word_keys(passages: [[Glyph]]) -> List<List<Text>> {
  passages.map(passage => split_words(passage).map(word => word_key(word)))
}

spec fn share_run(passages: [List<Text>], earlier: Int, later: Int) -> Bool {
  any repeat: Repeat {
    repeat.earlier.card == earlier and repeat.later.card == later and is_real(passages, repeat)
  }
}

spec fn are_shares_real(passages: [List<Text>], overlaps: [Overlap]) -> Bool {
  every card, overlap in overlaps {
    every other, _ in overlap.shared { share_run(passages, other, card) }
  }
}

// Returns an Overlap for each passage.
pub fn find(passages: [[Glyph]]) -> List<Overlap> {
  claim result.size == passages.size

  // A card is only said to share words with an earlier one whose passage has a run of them.
  claim are_shares_real(word_keys(passages), result)

  // A card that shares no words isn't said to read any again.
  claim every overlap in result {
    if overlap.shared.is_empty() { overlap.reread.is_empty() }
  }

  keys = word_keys(passages)
  var overlaps = List.filled(passages.size, Overlap {})

  // Where each word that's a repeat first appeared.
  var origins = Map<Place, Place>()
  for repeat in find_repeats(keys) {
    invariant every place, origin in origins {
      origin.card < place.card < overlaps.size and not overlaps[place.card].shared.is_empty()
    }

    invariant every overlap in overlaps { overlap.reread.is_empty() }

    // These keep the proof quick.
    invariant are_shares_real(keys, overlaps)

    prove share_run(keys, repeat.earlier.card, repeat.later.card)
    for offset in 0..repeat.size {
      invariant are_shares_real(keys, overlaps)
      invariant every place, origin in origins {
        origin.card < place.card < overlaps.size and not overlaps[place.card].shared.is_empty()
      }

      invariant every overlap in overlaps { overlap.reread.is_empty() }

      later = Place { ..repeat.later, word: repeat.later.word + offset }
      if origins.has(later) { continue }

      earlier = Place { ..repeat.earlier, word: repeat.earlier.word + offset }
      origins[later] = origins.get(earlier) else earlier
      overlaps[later.card].shared.increment(earlier.card)
    }
  }

  var first_readers = Map<Place, Size>()
  for card, passage in passages {
    invariant are_shares_real(keys, overlaps)
    invariant every each, origin in origins {
      origin.card < each.card < overlaps.size and not overlaps[each.card].shared.is_empty()
    }

    invariant every overlap in overlaps {
      if overlap.shared.is_empty() { overlap.reread.is_empty() }
    }

    invariant every origin, first in first_readers { origin.card <= first < card }

    for word, text in split_words(passage) {
      invariant are_shares_real(keys, overlaps)
      invariant every each, origin in origins {
        origin.card < each.card < overlaps.size and not overlaps[each.card].shared.is_empty()
      }

      invariant every overlap in overlaps {
        if overlap.shared.is_empty() { overlap.reread.is_empty() }
      }

      invariant every origin, first in first_readers { origin.card <= first <= card }

      if not has_spoken(text) { continue }

      place = Place { card, word }
      reader = first_readers.get_or_insert(origins.get(place) else place, card)
      if reader != card { overlaps[card].reread.increment(reader) }
    }
  }

  overlaps
}
