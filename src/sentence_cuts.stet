// Finds a sentence's flags. Removed text and hyphens can hide a word, so the checks on words are
// run on several forms of the sentence, and what they find is merged.
import ./flags { Flag, has_negation_on, in_review_order, merged, without_second_reversals }
import ./glyphs { Glyph, has_spoken, is_hyphen }
import ./listed_words { skips }
import ./partings { with_partings, with_parts_joined, with_plain_hyphens }
import ./quoting { word_start }
import ./views { View, remaining_positions }
import ./word_cuts { SentenceRole, flags_negations, word_flags }
import ./word_lists { negations }

// Each negation that the sentence would skip if its removed text weren't there has a flag.
spec fn flags_remaining_negations(flags: [Flag], sentence: [Glyph]) -> Bool {
  every index, at in remaining_positions(sentence) {
    every word in negations {
      if skips(sentence.filter(glyph => not glyph.is_removed), index, word) {
        has_negation_on(flags, at)
      }
    }
  }
}

pub spec fn flags_all_negations(flags: [Flag], sentence: [Glyph]) -> Bool {
  flags_negations(flags, sentence) and flags_remaining_negations(flags, sentence)
}

pub fn sentence_flags(sentence: [Glyph], is_passed_over: Bool) -> List<Flag> {
  claim if has_spoken(sentence) { flags_all_negations(result, sentence) }

  is_read_from = has_spoken(sentence)
  if not is_read_from and not is_passed_over { return [] }

  flags = flags_across_views(sentence, if is_read_from { :read_from } else { :passed_over })
  in_review_order(without_second_reversals(flags))
}

// Where two views flag a word for the same risk, the one that comes first here wins. The written
// one leads because it's what the review shows as the source, so "may<s>be</s>" is quoted as
// "maybe". The others are only there to add the flags that removed text hid from it.
fn flags_across_views(sentence: [Glyph], role: SentenceRole) -> List<Flag> {
  claim if role == :read_from { flags_all_negations(result, sentence) }

  written = flags_across_hyphens(sentence, role)
  if not sentence.any(glyph => glyph.is_removed) { return written }

  apart: List<Flag> = if role == :read_from { crossed_out_flags(sentence, written) } else { [] }
  remaining = flags_in_view(sentence, :remaining, role)

  // Only a negation has to be found where nothing but a removed space parts it from its neighbor.
  spaced = flags_in_view(sentence, :spaced, role).filter(flag => flag.is_negation())

  with_removed_letters = merged(written, apart, quote_from: :first)
  without_removed_letters = merged(remaining, spaced, quote_from: :first)
  merged(with_removed_letters, without_removed_letters, quote_from: :first)
}

// Flags the crossed-out words that run into other letters, as into a replacement. A negation that's
// in a word with one of the `written` flags, as in "<s>non</s>violent", needs no other.
fn crossed_out_flags(sentence: [Glyph], written: [Flag]) -> List<Flag> {
  flagged_words = Set.of(written.map(flag => word_start(sentence, flag.at)))
  flags_in_view(sentence, :apart, :read_from).filter(flag => {
    sentence[flag.at].is_removed and match flag.risk {
      :negation => not flagged_words.has(word_start(sentence, flag.at))
      :condition | :hedge => true
      else => false
    }
  })
}

// Returns where crossed-out negations begin, even those that run into other letters.
pub fn crossed_out_negations(sentence: [Glyph]) -> List<Size> {
  if not sentence.any(glyph => glyph.is_removed) { return [] }

  crossed_out_flags(sentence, []).filter(flag => flag.is_negation()).map(flag => flag.at)
}

fn flags_in_view(sentence: [Glyph], view: View, role: SentenceRole) -> List<Flag> {
  claim if role == :read_from and view == :remaining {
    every index, at in remaining_positions(sentence) {
      every word in negations {
        if skips(sentence.filter(glyph => not glyph.is_removed), index, word) {
          any flag in result { flag.risk == :negation and flag.at == at }
        }
      }
    }
  }

  mapped = view.applied_to(sentence)
  flags_across_hyphens(mapped.glyphs, role).map(flag => Flag { ..flag.in_source(mapped), view })
}

// Checks text as it's written, then with plain hyphens, and then with each word's parts joined. A
// later form sees more of a word, so its quote wins, and the "not" of "can- not" is quoted with
// both parts.
fn flags_across_hyphens(text: [Glyph], role: SentenceRole) -> List<Flag> {
  claim if role == :read_from { flags_negations(result, text) }

  flags = word_flags(text, role)
  if not text.any(glyph => is_hyphen(glyph.char) or glyph.detail == :before_soft_hyphen) {
    return flags
  }

  plain = with_plain_hyphens(text)
  joined = with_parts_joined(plain.glyphs)
  if joined.glyphs == text { return flags }

  of_joined = word_flags(joined.glyphs, role)
    .map(flag => flag.in_source(joined))
    .map(flag => Flag { ..flag, word: with_partings(plain.glyphs, flag.word) })
  if plain.glyphs == text { return merged(flags, of_joined, quote_from: :second) }

  of_plain = merged(word_flags(plain.glyphs, role), of_joined, quote_from: :second)
  merged(flags, of_plain.map(flag => flag.in_source(plain)), quote_from: :second)
}
