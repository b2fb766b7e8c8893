// Finds the cuts that may change what a passage said.
import unicode
import ./flags { Flag, Risk, has_negation_on, in_review_order, merged, without_second_reversals }
import ./glyphs { Glyph, has_spoken, is_apostrophe, is_hyphen, read_glyphs, spoken_text }
import ./partings { parting_at, with_partings, with_parts_joined, with_plain_hyphens }
import ./quoting { word_around, word_start }
import ./sentences
import ./spelling { first_letters, fold, goes_on, is_folded_letter, last_letters, spells_one_of }
import ./splices { find_passed_over }
import ./views { View, remaining_positions }
import ./word_lists {
  conditions, contraction, hedges, negations, negative_prefixes, negative_suffix,
}

// `start` is the sentence's position in the text that was checked.
pub data Finding { start: Size, sentence: List<Glyph>, flags: List<Flag> }

fn is_word_at(sentence: [Glyph], folded: [u8], at: Size, word: Str) -> Bool {
  folded[at..].starts_with(word)
    and not goes_on(sentence, folded, at + word.size - 1, at + word.size)
    and (word == contraction or not goes_on(sentence, folded, at, at - 1))
}

// Only a letter joins a word, and a raised one doesn't join a letter that's on the line.
spec fn is_joined(edge: Glyph, beside: Glyph) -> Bool {
  is_folded_letter(fold(beside.char)) and not (beside.is_raised and not edge.is_raised)
}

// The listed word stands at this position, with no letter joined to it, and isn't read in full.
spec fn skips(sentence: [Glyph], at: Int, word: [u8]) -> Bool {
  end = at + word.size
  0 <= at < end <= sentence.size
    and (every k in 0..word.size { fold(sentence[at + k].char) == word[k] })
    and (at == 0 or word == "n't".bytes or not is_joined(sentence[at], sentence[at - 1]))
    and (end == sentence.size or not is_joined(sentence[end - 1], sentence[end]))
    and (any k in at..end { not sentence[k].is_highlighted })
}

// Returns where listed words begin, if any part of them is skipped, as in "can[not]".
fn skipped_words(sentence: [Glyph], listed: [Text]) -> List<Size> {
  claim every at in 0..sentence.size {
    every word in listed {
      if skips(sentence, at, word) { result.has(at) }
    }
  }

  claim every at in result {
    any word in listed { skips(sentence, at, word) }
  }

  folded = sentence.map(glyph => fold(glyph.char))
  var found = List<Size>()
  for at in 0..sentence.size {
    is_skipped = listed.any(word => {
      is_word_at(sentence, folded, at, word)
        and sentence[at..at + word.size].any(glyph => not glyph.is_highlighted)
    })

    if is_skipped { found.push(at) }
  }

  found
}

// Returns where listed words begin that are in two halves, as "nev- er" from a PDF is, if any
// letter is skipped. A half that's listed itself, as in "can- not", is left to `skipped_words`.
fn skipped_parted_words(sentence: [Glyph], listed: [Text]) -> List<Size> {
  var found = List<Size>()
  for at in 0..sentence.size {
    parting = parting_at(sentence, at) else continue
    first = last_letters(sentence[..at])
    second = first_letters(sentence[at + parting.size()..])
    if spells_one_of(first + second, listed)
        and not spells_one_of(first, listed)
        and not spells_one_of(second, listed)
        and (first + second).any(letter => not letter.is_highlighted) {
      found.push(at - first.size)
    }
  }

  found
}

fn all_skipped(sentence: [Glyph], listed: [Text]) -> List<Size> {
  skipped_words(sentence, listed) + skipped_parted_words(sentence, listed)
}

// Says whether text has a listed negation that's hidden or deleted, wholly or partly. It only looks
// at the text as it's written, since the answer can change the script.
pub fn removes_negation(text: [Glyph]) -> Bool {
  as_if_read = text.map(glyph => Glyph { ..glyph, is_highlighted: not glyph.is_removed })
  not all_skipped(as_if_read, negations).is_empty()
}

// Says whether the hedge that begins here is spelled "May". Like any other, it may be parted.
fn is_month_at(sentence: [Glyph], start: Size) -> Bool {
  var at = start
  for char in "May".chars {
    if sentence[at].char != char { at += (parting_at(sentence, at)?.size() else 0) }
    if sentence.get(at)?.char != char { return false }
    at += 1
  }

  next = sentence.get(at) else return true
  is_apostrophe(next.char)
    or not unicode.is_letter(next.char)
    or parting_at(sentence, at) is not none
}

fn is_unread(sentence: [Glyph], at: Size, size: Size) -> Bool {
  not has_spoken(sentence[at..at + size])
}

fn is_read_letter(sentence: [Glyph], at: Int) -> Bool {
  sentence.get(at) is some(glyph) and glyph.is_highlighted and unicode.is_letter(glyph.char)
}

// Debaters shorten words all the time, as in "nuc[lear]", so only these parts are worth a flag.
fn reversed_words(sentence: [Glyph]) -> List<Size> {
  folded = sentence.map(glyph => fold(glyph.char))
  var found = List<Size>()
  for at, glyph in sentence {
    if glyph.is_highlighted { continue }

    drops_prefix = not goes_on(sentence, folded, at, at - 1) and negative_prefixes.any(prefix => {
      folded[at..].starts_with(prefix)
        and is_unread(sentence, at, prefix.size)
        and is_read_letter(sentence, at + prefix.size)
    })

    drops_suffix = is_read_letter(sentence, at - 1) and folded[at..].starts_with(negative_suffix)
    if drops_prefix or drops_suffix { found.push(at) }
  }

  found
}

// Returns where the reading enters words that aren't negations, but are cut down to one.
fn made_negations(sentence: [Glyph]) -> List<Size> {
  var found = List<Size>(), at = 0
  for run in sentence.chunks_by(glyph => (unicode.is_letter(glyph.char), glyph.is_raised)) {
    if run.find_where(glyph => glyph.is_spoken()) is some(first)
        and run.any(glyph => not glyph.is_highlighted)
        and negations.has(spoken_text(run).lower_ascii())
        and not spells_one_of(run, negations) {
      found.push(at + first)
    }

    at += run.size
  }

  found
}

// Returns where crossed-out negations begin, even those that run into other letters.
fn crossed_out_negations(sentence: [Glyph]) -> List<Size> {
  if not sentence.any(glyph => glyph.is_removed) { return [] }

  crossed_out_flags(sentence, []).filter(flag => flag.is_negation()).map(flag => flag.at)
}

// Returns the flags of the words that have a skipped negation. One that's crossed out may only have
// a flag of another kind, as in "[non]violent". The hedge in "[might]never" is another word.
pub fn flags_on_negations(finding: Finding) -> List<Flag> {
  claim every flag in finding.flags {
    if flag.risk is :negation | :passed_negation { result.has(flag) }
  }

  sentence = finding.sentence
  flagged = finding.flags.filter(flag => flag.is_negation())
  positions = flagged.map(flag => flag.at) + crossed_out_negations(sentence)
  words = Set.of(positions.map(at => word_start(sentence, at)))
  finding.flags.filter(flag => {
    flag.is_negation() or (flag.view == :written and words.has(word_start(sentence, flag.at)))
  })
}

fn flags_of(sentence: [Glyph], risk: Risk, positions: [Size]) -> List<Flag> {
  positions.map(at => Flag { risk, at, word: word_around(sentence, at) })
}

// `is_read` is false for a sentence that's passed over.
fn word_flags(text: [Glyph], is_read: Bool) -> List<Flag> {
  claim if is_read { flags_negations(result, text) }

  if not is_read {
    return flags_of(text, :passed_negation, all_skipped(text, negations))
  }

  flags_of(text, :negation, all_skipped(text, negations))
    + flags_of(text, :condition, all_skipped(text, conditions))
    + flags_of(text, :hedge, all_skipped(text, hedges).filter(at => not is_month_at(text, at)))
    + flags_of(text, :reversed_word, reversed_words(text))
    + flags_of(text, :made_negation, made_negations(text))
}

pub fn is_flagged_as_written(text: [Glyph], at: Int) -> Bool {
  word_flags(text, is_read: true).any(flag => flag.at == at)
}

// Checks text as it's written, then with plain hyphens, and then with each word's parts joined.
fn flags_across_hyphens(text: [Glyph], is_read: Bool) -> List<Flag> {
  claim if is_read { flags_negations(result, text) }

  flags = word_flags(text, is_read)
  if not text.any(glyph => is_hyphen(glyph.char) or glyph.detail == :before_soft_hyphen) {
    return flags
  }

  plain = with_plain_hyphens(text)
  joined = with_parts_joined(plain.glyphs)
  if joined.glyphs == text { return flags }

  of_joined = word_flags(joined.glyphs, is_read)
    .map(flag => flag.in_source(joined))
    .map(flag => Flag { ..flag, word: with_partings(plain.glyphs, flag.word) })
  if plain.glyphs == text { return merged(flags, of_joined, quote_from: :second) }

  of_plain = merged(word_flags(plain.glyphs, is_read), of_joined, quote_from: :second)
  merged(flags, of_plain.map(flag => flag.in_source(plain)), quote_from: :second)
}

fn flags_in_view(sentence: [Glyph], view: View, is_read: Bool) -> List<Flag> {
  claim if is_read and view == :remaining {
    every index, at in remaining_positions(sentence) {
      every word in negations {
        if skips(sentence.filter(glyph => not glyph.is_removed), index, word) {
          any flag in result { flag.risk == :negation and flag.at == at }
        }
      }
    }
  }

  mapped = view.applied_to(sentence)
  flags_across_hyphens(mapped.glyphs, is_read).map(flag => Flag { ..flag.in_source(mapped), view })
}

// Flags the crossed-out words that run into other letters, as into a replacement. A negation that's
// in a word with one of the `written` flags, as in "[non]violent", needs no other.
fn crossed_out_flags(sentence: [Glyph], written: [Flag]) -> List<Flag> {
  flagged_words = Set.of(written.map(flag => word_start(sentence, flag.at)))
  flags_in_view(sentence, :apart, is_read: true).filter(flag => {
    sentence[flag.at].is_removed and match flag.risk {
      :negation => not flagged_words.has(word_start(sentence, flag.at))
      :condition | :hedge => true
      else => false
    }
  })
}

fn sentence_flags(sentence: [Glyph], is_passed_over: Bool) -> List<Flag> {
  claim if has_spoken(sentence) { flags_all_negations(result, sentence) }

  is_read = has_spoken(sentence)
  if not is_read and not is_passed_over { return [] }

  written = flags_across_hyphens(sentence, is_read)
  if not sentence.any(glyph => glyph.is_removed) {
    return in_review_order(without_second_reversals(written))
  }

  crossed_out: List<Flag> = if is_read { crossed_out_flags(sentence, written) } else { [] }
  remaining = flags_in_view(sentence, :remaining, is_read)
  spaced = flags_in_view(sentence, :spaced, is_read).filter(flag => flag.is_negation())
  with_removed_letters = merged(written, crossed_out, quote_from: :first)
  without_removed_letters = merged(remaining, spaced, quote_from: :first)
  flags = merged(with_removed_letters, without_removed_letters, quote_from: :first)
  in_review_order(without_second_reversals(flags))
}

// Each negation that the sentence skips has a flag.
spec fn flags_negations(flags: [Flag], sentence: [Glyph]) -> Bool {
  every at in 0..sentence.size {
    every word in negations {
      if skips(sentence, at, word) {
        any flag in flags { flag.risk == :negation and flag.at == at }
      }
    }
  }
}

// So has each one that it would skip if its hidden and crossed-out text weren't there.
spec fn flags_remaining_negations(flags: [Flag], sentence: [Glyph]) -> Bool {
  every index, at in remaining_positions(sentence) {
    every word in negations {
      if skips(sentence.filter(glyph => not glyph.is_removed), index, word) {
        has_negation_on(flags, at)
      }
    }
  }
}

spec fn flags_all_negations(flags: [Flag], sentence: [Glyph]) -> Bool {
  flags_negations(flags, sentence) and flags_remaining_negations(flags, sentence)
}

// If any of the sentence is read, either it skips no negation, or a finding flags them all.
pub spec fn is_covered(findings: [Finding], sentence: [Glyph]) -> Bool {
  if any glyph in sentence { glyph.is_highlighted and not glyph.char.is_space() } {
    flags_all_negations([], sentence) or any finding in findings {
      finding.sentence == sentence and flags_all_negations(finding.flags, sentence)
    }
  } else {
    true
  }
}

proof fn only_negations_count(flags: [Flag], kept: [Flag], sentence: [Glyph]) {
  claim if flags_all_negations(flags, sentence)
      and (every flag in flags { flag.risk != :negation or kept.has(flag) }) {
    flags_all_negations(kept, sentence)
  }
}

pub proof fn stays_covered(findings: [Finding], kept: [Finding], sentence: [Glyph]) {
  require is_covered(findings, sentence)
  require every finding in findings {
    (every flag in finding.flags { flag.risk != :negation }) or any each in kept {
      each.sentence == finding.sentence
        and every flag in finding.flags { flag.risk != :negation or each.flags.has(flag) }
    }
  }

  claim is_covered(kept, sentence)

  found = findings.first_where(
    finding => finding.sentence == sentence and flags_all_negations(finding.flags, sentence)
  ) else return
  only_negations_count(found.flags, [], sentence)
}

// A listed negation begins at this position of the text, and is skipped in a sentence that's read
// from.
pub spec fn skips_negation_at(all_sentences: [List<Glyph>], position: Int) -> Bool {
  last = all_sentences.last() else return false
  earlier = all_sentences[..all_sentences.size - 1]
  start = earlier.flat_map(sentence => sentence).size
  skips_negation_at(earlier, position)
    or (read_glyphs(last).size > 0
      and any word in negations { skips(last, position - start, word) })
}

pub spec fn has_flag_at(findings: [Finding], position: Int) -> Bool {
  any finding in findings {
    any flag in finding.flags { finding.start + flag.at == position }
  }
}

pub spec fn has_negation_at(findings: [Finding], position: Int) -> Bool {
  any finding in findings {
    any flag in finding.flags {
      finding.start + flag.at == position and flag.risk == :negation
    }
  }
}

// The finding's sentence really is at that place in the text.
pub spec fn quotes(finding: Finding, text: [Glyph]) -> Bool {
  end = finding.start + finding.sentence.size
  end <= text.size and text[finding.start..end] == finding.sentence
}

pub fn check(passage: [Glyph]) -> List<Finding> {
  // A listed negation that's skipped in a sentence that's read from is always flagged.
  claim every sentence in sentences.split(passage) { is_covered(result, sentence) }
  claim every position in 0..passage.size {
    if skips_negation_at(sentences.split(passage), position) { has_negation_at(result, position) }
  }

  claim every finding in result { quotes(finding, passage) }

  all_sentences = sentences.split(passage)
  is_passed = find_passed_over(all_sentences)
  var findings = List<Finding>(), start = 0
  for index, sentence in all_sentences {
    invariant start == all_sentences[..index].flat_map(each => each).size
    invariant every position in 0..passage.size {
      if skips_negation_at(all_sentences[..index], position) { has_negation_at(findings, position) }
    }

    flags = sentence_flags(sentence, is_passed[index])
    if not flags.is_empty() { findings.push(Finding { start, sentence, flags }) }
    start += sentence.size
  }

  findings
}
