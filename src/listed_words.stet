// Finds the listed words that a sentence skips.
import ./glyphs { Glyph }
import ./partings { parting_at }
import ./spelling { first_letters, fold, goes_on, is_folded_letter, last_letters, spells_one_of }
import ./word_lists { contraction, negations }

// Only a letter joins a word, and a raised one doesn't join a letter that's on the line.
spec fn is_joined(edge: Glyph, beside: Glyph) -> Bool {
  is_folded_letter(fold(beside.char)) and not (beside.is_raised and not edge.is_raised)
}

// The listed word stands at this position, with no letter joined to it, and isn't read in full.
pub spec fn skips(sentence: [Glyph], at: Int, word: [u8]) -> Bool {
  end = at + word.size
  0 <= at < end <= sentence.size
    and (every k in 0..word.size { fold(sentence[at + k].char) == word[k] })
    and (at == 0 or word == "n't".bytes or not is_joined(sentence[at], sentence[at - 1]))
    and (end == sentence.size or not is_joined(sentence[end - 1], sentence[end]))
    and (any k in at..end { not sentence[k].is_highlighted })
}

pub fn all_skipped(sentence: [Glyph], listed: [Text]) -> List<Size> {
  skipped_words(sentence, listed) + skipped_parted_words(sentence, listed)
}

// Returns where listed words begin, if any part of them is skipped, as in "can[not]".
fn skipped_words(sentence: [Glyph], listed: [Text]) -> List<Size> {
  claim every at in 0..sentence.size {
    every word in listed {
      if skips(sentence, at, word) { result.has(at) }
    }
  }

  claim every at in result {
    any word in listed { skips(sentence, at, word) }
  }

  folded = sentence.map(glyph => fold(glyph.char))
  var found = List<Size>()
  for at in 0..sentence.size {
    is_skipped = listed.any(word => {
      is_word_at(sentence, folded, at, word)
        and sentence[at..at + word.size].any(glyph => not glyph.is_highlighted)
    })

    if is_skipped { found.push(at) }
  }

  found
}

fn is_word_at(sentence: [Glyph], folded: [u8], at: Size, word: Str) -> Bool {
  folded[at..].starts_with(word)
    and not goes_on(sentence, folded, at + word.size - 1, at + word.size)
    and (word == contraction or not goes_on(sentence, folded, at, at - 1))
}

// Returns where listed words begin that one parting cuts in two, as in "nev-er", if any letter is
// skipped. A half that's listed itself, as in "can-not", is left to `skipped_words`. partings.stet
// says why `with_parts_joined` can't do this job.
fn skipped_parted_words(sentence: [Glyph], listed: [Text]) -> List<Size> {
  var found = List<Size>()
  for at in 0..sentence.size {
    parting = parting_at(sentence, at) else continue
    first = last_letters(sentence[..at])
    second = first_letters(sentence[at + parting.size()..])
    if spells_one_of(first + second, listed)
        and not spells_one_of(first, listed)
        and not spells_one_of(second, listed)
        and (first + second).any(letter => not letter.is_highlighted) {
      found.push(at - first.size)
    }
  }

  found
}

// Says whether text has a listed negation that's hidden or deleted, wholly or partly. It only looks
// at the text as it's written, since the answer can change the script.
pub fn removes_negation(text: [Glyph]) -> Bool {
  as_if_read = text.map(glyph => Glyph { ..glyph, is_highlighted: not glyph.is_removed })
  not all_skipped(as_if_read, negations).is_empty()
}
