// The checks on single words, one for each risk. They only see the one form of a sentence that
// they're given, and sentence_cuts.stet chooses the forms.
import unicode
import ./flags { Flag, Risk }
import ./glyphs { Glyph, has_spoken, is_apostrophe, spoken_text }
import ./listed_words { all_skipped, skips }
import ./partings { parting_at }
import ./quoting { word_around }
import ./spelling { fold, goes_on, spells_one_of }
import ./word_lists { conditions, hedges, negations, negative_prefixes, negative_suffix }

// Why a sentence is checked.
pub type SentenceRole =
  | read_from
  | passed_over  // It's unread, but lies between two that are spliced.

// Each negation that the sentence skips has a flag.
pub spec fn flags_negations(flags: [Flag], sentence: [Glyph]) -> Bool {
  every at in 0..sentence.size {
    every word in negations {
      if skips(sentence, at, word) {
        any flag in flags { flag.risk == :negation and flag.at == at }
      }
    }
  }
}

pub fn word_flags(text: [Glyph], role: SentenceRole) -> List<Flag> {
  claim if role == :read_from { flags_negations(result, text) }

  if role == :passed_over {
    return flags_of(text, :passed_negation, all_skipped(text, negations))
  }

  flags_of(text, :negation, all_skipped(text, negations))
    + flags_of(text, :condition, all_skipped(text, conditions))
    + flags_of(text, :hedge, all_skipped(text, hedges).filter(at => not is_month_at(text, at)))
    + flags_of(text, :reversed_word, reversed_words(text))
    + flags_of(text, :made_negation, made_negations(text))
}

fn flags_of(sentence: [Glyph], risk: Risk, positions: [Size]) -> List<Flag> {
  positions.map(at => Flag { risk, at, word: word_around(sentence, at) })
}

// Says whether the hedge that begins here is spelled "May". Like any other, it may be parted.
fn is_month_at(sentence: [Glyph], start: Size) -> Bool {
  var at = start
  for char in "May".chars {
    if sentence[at].char != char { at += (parting_at(sentence, at)?.size() else 0) }
    if sentence.get(at)?.char != char { return false }
    at += 1
  }

  next = sentence.get(at) else return true
  is_apostrophe(next.char)
    or not unicode.is_letter(next.char)
    or parting_at(sentence, at) is not none
}

// Debaters shorten words all the time, as in "nuc[lear]", so only these parts are worth a flag.
fn reversed_words(sentence: [Glyph]) -> List<Size> {
  folded = sentence.map(glyph => fold(glyph.char))
  var found = List<Size>()
  for at, glyph in sentence {
    if glyph.is_highlighted { continue }

    drops_prefix = not goes_on(sentence, folded, at, at - 1) and negative_prefixes.any(prefix => {
      folded[at..].starts_with(prefix)
        and is_unread(sentence, at, prefix.size)
        and is_read_letter(sentence, at + prefix.size)
    })

    drops_suffix = is_read_letter(sentence, at - 1) and folded[at..].starts_with(negative_suffix)
    if drops_prefix or drops_suffix { found.push(at) }
  }

  found
}

fn is_unread(sentence: [Glyph], at: Size, size: Size) -> Bool {
  not has_spoken(sentence[at..at + size])
}

fn is_read_letter(sentence: [Glyph], at: Int) -> Bool {
  sentence.get(at) is some(glyph) and glyph.is_highlighted and unicode.is_letter(glyph.char)
}

// Returns where the reading enters words that aren't negations, but are cut down to one.
fn made_negations(sentence: [Glyph]) -> List<Size> {
  var found = List<Size>(), at = 0
  for run in sentence.chunks_by(glyph => (unicode.is_letter(glyph.char), glyph.is_raised)) {
    if run.find_where(glyph => glyph.is_spoken()) is some(first)
        and run.any(glyph => not glyph.is_highlighted)
        and negations.has(spoken_text(run).lower_ascii())
        and not spells_one_of(run, negations) {
      found.push(at + first)
    }

    at += run.size
  }

  found
}
