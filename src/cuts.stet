// Finds the cuts that may change what a passage said, a sentence at a time.
import ./findings { Finding, has_negation_at, quotes }
import ./flags { Flag }
import ./glyphs { Glyph, read_glyphs }
import ./listed_words { skips }
import ./sentence_cuts { flags_all_negations, sentence_flags }
import ./sentences
import ./splices { find_passed_over }
import ./word_lists { negations }

// If any of the sentence is read, either it skips no negation, or a finding flags them all.
pub spec fn is_covered(findings: [Finding], sentence: [Glyph]) -> Bool {
  if any glyph in sentence { glyph.is_highlighted and not glyph.char.is_space() } {
    flags_all_negations([], sentence) or any finding in findings {
      finding.sentence == sentence and flags_all_negations(finding.flags, sentence)
    }
  } else {
    true
  }
}

proof fn only_negations_count(flags: [Flag], kept: [Flag], sentence: [Glyph]) {
  claim if flags_all_negations(flags, sentence)
      and (every flag in flags { flag.risk != :negation or kept.has(flag) }) {
    flags_all_negations(kept, sentence)
  }
}

pub proof fn stays_covered(findings: [Finding], kept: [Finding], sentence: [Glyph]) {
  require is_covered(findings, sentence)
  require every finding in findings {
    (every flag in finding.flags { flag.risk != :negation }) or any each in kept {
      each.sentence == finding.sentence
        and every flag in finding.flags { flag.risk != :negation or each.flags.has(flag) }
    }
  }

  claim is_covered(kept, sentence)

  found = findings.first_where(
    finding => finding.sentence == sentence and flags_all_negations(finding.flags, sentence)
  ) else return
  only_negations_count(found.flags, [], sentence)
}

// A listed negation begins at this position of the text, and is skipped in a sentence that's read
// from.
pub spec fn skips_negation_at(all_sentences: [List<Glyph>], position: Int) -> Bool {
  last = all_sentences.last() else return false
  earlier = all_sentences[..all_sentences.size - 1]
  start = earlier.flat_map(sentence => sentence).size
  skips_negation_at(earlier, position)
    or (read_glyphs(last).size > 0
      and any word in negations { skips(last, position - start, word) })
}

pub fn check(passage: [Glyph]) -> List<Finding> {
  // A listed negation that's skipped in a sentence that's read from is always flagged.
  claim every sentence in sentences.split(passage) { is_covered(result, sentence) }
  claim every position in 0..passage.size {
    if skips_negation_at(sentences.split(passage), position) { has_negation_at(result, position) }
  }

  claim every finding in result { quotes(finding, passage) }

  all_sentences = sentences.split(passage)
  is_passed = find_passed_over(all_sentences)
  var findings = List<Finding>(), start = 0
  for index, sentence in all_sentences {
    invariant start == all_sentences[..index].flat_map(each => each).size
    invariant every position in 0..passage.size {
      if skips_negation_at(all_sentences[..index], position) { has_negation_at(findings, position) }
    }

    flags = sentence_flags(sentence, is_passed[index])
    if not flags.is_empty() { findings.push(Finding { start, sentence, flags }) }
    start += sentence.size
  }

  findings
}
