// Finds the cuts that may change what a passage said.
import ./flags { Flag, has_negation_on, in_review_order, merged, without_second_reversals }
import ./glyphs { Glyph, has_spoken, is_hyphen, read_glyphs }
import ./listed_words { skips }
import ./partings { with_partings, with_parts_joined, with_plain_hyphens }
import ./quoting { word_start }
import ./sentences
import ./splices { find_passed_over }
import ./views { View, remaining_positions }
import ./word_cuts { SentenceRole, flags_negations, word_flags }
import ./word_lists { negations }

// `start` is the sentence's position in the text that was checked.
pub data Finding { start: Size, sentence: List<Glyph>, flags: List<Flag> }

// Returns where crossed-out negations begin, even those that run into other letters.
fn crossed_out_negations(sentence: [Glyph]) -> List<Size> {
  if not sentence.any(glyph => glyph.is_removed) { return [] }

  crossed_out_flags(sentence, []).filter(flag => flag.is_negation()).map(flag => flag.at)
}

// Returns the flags of the words that have a skipped negation. One that's crossed out may only have
// a flag of another kind, as in "[non]violent". The hedge in "[might]never" is another word.
pub fn flags_on_negations(finding: Finding) -> List<Flag> {
  claim every flag in finding.flags {
    if flag.risk is :negation | :passed_negation { result.has(flag) }
  }

  sentence = finding.sentence
  flagged = finding.flags.filter(flag => flag.is_negation())
  positions = flagged.map(flag => flag.at) + crossed_out_negations(sentence)
  words = Set.of(positions.map(at => word_start(sentence, at)))
  finding.flags.filter(flag => {
    flag.is_negation() or (flag.view == :written and words.has(word_start(sentence, flag.at)))
  })
}

pub fn is_flagged_as_written(text: [Glyph], at: Int) -> Bool {
  word_flags(text, :read_from).any(flag => flag.at == at)
}

// Checks text as it's written, then with plain hyphens, and then with each word's parts joined.
fn flags_across_hyphens(text: [Glyph], role: SentenceRole) -> List<Flag> {
  claim if role == :read_from { flags_negations(result, text) }

  flags = word_flags(text, role)
  if not text.any(glyph => is_hyphen(glyph.char) or glyph.detail == :before_soft_hyphen) {
    return flags
  }

  plain = with_plain_hyphens(text)
  joined = with_parts_joined(plain.glyphs)
  if joined.glyphs == text { return flags }

  of_joined = word_flags(joined.glyphs, role)
    .map(flag => flag.in_source(joined))
    .map(flag => Flag { ..flag, word: with_partings(plain.glyphs, flag.word) })
  if plain.glyphs == text { return merged(flags, of_joined, quote_from: :second) }

  of_plain = merged(word_flags(plain.glyphs, role), of_joined, quote_from: :second)
  merged(flags, of_plain.map(flag => flag.in_source(plain)), quote_from: :second)
}

fn flags_in_view(sentence: [Glyph], view: View, role: SentenceRole) -> List<Flag> {
  claim if role == :read_from and view == :remaining {
    every index, at in remaining_positions(sentence) {
      every word in negations {
        if skips(sentence.filter(glyph => not glyph.is_removed), index, word) {
          any flag in result { flag.risk == :negation and flag.at == at }
        }
      }
    }
  }

  mapped = view.applied_to(sentence)
  flags_across_hyphens(mapped.glyphs, role).map(flag => Flag { ..flag.in_source(mapped), view })
}

// Flags the crossed-out words that run into other letters, as into a replacement. A negation that's
// in a word with one of the `written` flags, as in "[non]violent", needs no other.
fn crossed_out_flags(sentence: [Glyph], written: [Flag]) -> List<Flag> {
  flagged_words = Set.of(written.map(flag => word_start(sentence, flag.at)))
  flags_in_view(sentence, :apart, :read_from).filter(flag => {
    sentence[flag.at].is_removed and match flag.risk {
      :negation => not flagged_words.has(word_start(sentence, flag.at))
      :condition | :hedge => true
      else => false
    }
  })
}

fn sentence_flags(sentence: [Glyph], is_passed_over: Bool) -> List<Flag> {
  claim if has_spoken(sentence) { flags_all_negations(result, sentence) }

  is_read_from = has_spoken(sentence)
  if not is_read_from and not is_passed_over { return [] }

  role: SentenceRole = if is_read_from { :read_from } else { :passed_over }
  written = flags_across_hyphens(sentence, role)
  if not sentence.any(glyph => glyph.is_removed) {
    return in_review_order(without_second_reversals(written))
  }

  crossed_out: List<Flag> = if role == :read_from {
    crossed_out_flags(sentence, written)
  } else {
    []
  }

  remaining = flags_in_view(sentence, :remaining, role)
  spaced = flags_in_view(sentence, :spaced, role).filter(flag => flag.is_negation())
  with_removed_letters = merged(written, crossed_out, quote_from: :first)
  without_removed_letters = merged(remaining, spaced, quote_from: :first)
  flags = merged(with_removed_letters, without_removed_letters, quote_from: :first)
  in_review_order(without_second_reversals(flags))
}

// So has each one that it would skip if its hidden and crossed-out text weren't there.
spec fn flags_remaining_negations(flags: [Flag], sentence: [Glyph]) -> Bool {
  every index, at in remaining_positions(sentence) {
    every word in negations {
      if skips(sentence.filter(glyph => not glyph.is_removed), index, word) {
        has_negation_on(flags, at)
      }
    }
  }
}

spec fn flags_all_negations(flags: [Flag], sentence: [Glyph]) -> Bool {
  flags_negations(flags, sentence) and flags_remaining_negations(flags, sentence)
}

// If any of the sentence is read, either it skips no negation, or a finding flags them all.
pub spec fn is_covered(findings: [Finding], sentence: [Glyph]) -> Bool {
  if any glyph in sentence { glyph.is_highlighted and not glyph.char.is_space() } {
    flags_all_negations([], sentence) or any finding in findings {
      finding.sentence == sentence and flags_all_negations(finding.flags, sentence)
    }
  } else {
    true
  }
}

proof fn only_negations_count(flags: [Flag], kept: [Flag], sentence: [Glyph]) {
  claim if flags_all_negations(flags, sentence)
      and (every flag in flags { flag.risk != :negation or kept.has(flag) }) {
    flags_all_negations(kept, sentence)
  }
}

pub proof fn stays_covered(findings: [Finding], kept: [Finding], sentence: [Glyph]) {
  require is_covered(findings, sentence)
  require every finding in findings {
    (every flag in finding.flags { flag.risk != :negation }) or any each in kept {
      each.sentence == finding.sentence
        and every flag in finding.flags { flag.risk != :negation or each.flags.has(flag) }
    }
  }

  claim is_covered(kept, sentence)

  found = findings.first_where(
    finding => finding.sentence == sentence and flags_all_negations(finding.flags, sentence)
  ) else return
  only_negations_count(found.flags, [], sentence)
}

// A listed negation begins at this position of the text, and is skipped in a sentence that's read
// from.
pub spec fn skips_negation_at(all_sentences: [List<Glyph>], position: Int) -> Bool {
  last = all_sentences.last() else return false
  earlier = all_sentences[..all_sentences.size - 1]
  start = earlier.flat_map(sentence => sentence).size
  skips_negation_at(earlier, position)
    or (read_glyphs(last).size > 0
      and any word in negations { skips(last, position - start, word) })
}

pub spec fn has_flag_at(findings: [Finding], position: Int) -> Bool {
  any finding in findings {
    any flag in finding.flags { finding.start + flag.at == position }
  }
}

pub spec fn has_negation_at(findings: [Finding], position: Int) -> Bool {
  any finding in findings {
    any flag in finding.flags {
      finding.start + flag.at == position and flag.risk == :negation
    }
  }
}

// The finding's sentence really is at that place in the text.
pub spec fn quotes(finding: Finding, text: [Glyph]) -> Bool {
  end = finding.start + finding.sentence.size
  end <= text.size and text[finding.start..end] == finding.sentence
}

pub fn check(passage: [Glyph]) -> List<Finding> {
  // A listed negation that's skipped in a sentence that's read from is always flagged.
  claim every sentence in sentences.split(passage) { is_covered(result, sentence) }
  claim every position in 0..passage.size {
    if skips_negation_at(sentences.split(passage), position) { has_negation_at(result, position) }
  }

  claim every finding in result { quotes(finding, passage) }

  all_sentences = sentences.split(passage)
  is_passed = find_passed_over(all_sentences)
  var findings = List<Finding>(), start = 0
  for index, sentence in all_sentences {
    invariant start == all_sentences[..index].flat_map(each => each).size
    invariant every position in 0..passage.size {
      if skips_negation_at(all_sentences[..index], position) { has_negation_at(findings, position) }
    }

    flags = sentence_flags(sentence, is_passed[index])
    if not flags.is_empty() { findings.push(Finding { start, sentence, flags }) }
    start += sentence.size
  }

  findings
}
