// Leaves out the flags that the coach asked to ignore, and counts them.
import ./card_cuts {
  check_card, citation_and_opening, flagged_positions, flags_in, is_issue_number_at, without_flags,
}
import ./cards { Card }
import ./cuts {
  Finding, check, flags_on_negations, has_flag_at, has_negation_at, is_covered, skips_negation_at,
  stays_covered,
}
import ./glyphs { line_break }
import ./phrases { Phrase, positions_in }
import ./sentences

pub data Sifted { shown: List<Finding>, ignored_count: Int }

// Positions count as they do in `check_card`.
fn phrase_positions(card: Card, ignored: [Phrase]) -> List<Int> {
  if card.may_run_on() {
    return positions_in(card.citation + [line_break] + card.passage, ignored)
  }

  positions_in(card.citation, ignored)
    + positions_in(card.passage, ignored).map(at => card.citation.size + 1 + at)
}

fn negation_positions(findings: [Finding]) -> Set<Int> {
  claim every position: Int {
    if has_negation_at(findings, position) { result.has(position) }
  }

  flagged_positions(findings.map(finding => Finding {
    ..finding,
    flags: flags_on_negations(finding),
  }))
}

// SPEC.md says that a skipped negation is always flagged, so no negation can be ignored.
fn ignored_positions(card: Card, findings: [Finding], ignored: [Phrase]) -> Set<Int> {
  claim every position in result {
    not ignored.is_empty() and phrase_positions(card, ignored).has(position)
  }

  claim every position in result { not has_negation_at(findings, position) }
  claim if card.may_run_on() {
    every position in 0..citation_and_opening(card).size {
      if skips_negation_at(sentences.split(citation_and_opening(card)), position) {
        not result.has(position)
      }
    }
  }

  if findings.is_empty() or ignored.is_empty() { return Set() }

  // If a negation is parted at the citation's end, `findings` may only have its first half's flag.
  across: List<Finding> = if card.may_run_on() { check(citation_and_opening(card)) } else { [] }
  Set.of(phrase_positions(card, ignored)).difference(negation_positions(findings + across))
}

pub fn sift(card: Card, ignored: [Phrase]) -> Sifted {
  // Each flag is either shown or counted, and never both.
  claim flags_in(result.shown) == flags_in(check_card(card)).filter(((start, flag)) => {
    not ignored_positions(card, check_card(card), ignored).has(start + flag.at)
  })

  claim flags_in(result.shown).size + result.ignored_count == flags_in(check_card(card)).size

  // One that's in no ignored word or phrase is shown, with its own sentence.
  claim every finding in check_card(card) {
    every flag in finding.flags {
      if ignored.is_empty() or not phrase_positions(card, ignored).has(finding.start + flag.at) {
        any each in result.shown { each.sentence == finding.sentence and each.flags.has(flag) }
      }
    }
  }

  claim every finding in result.shown { not finding.flags.is_empty() }

  // Whatever is ignored, a skipped negation is flagged wherever `check_card` says that it is.
  claim every sentence in sentences.split(card.passage) { is_covered(result.shown, sentence) }
  claim every position in 0..card.citation.size {
    if skips_negation_at(sentences.split(card.citation), position) {
      is_issue_number_at(card.citation, position) or has_flag_at(result.shown, position)
    }
  }

  claim if card.may_run_on() {
    every position in 0..citation_and_opening(card).size {
      if skips_negation_at(sentences.split(citation_and_opening(card)), position) {
        is_issue_number_at(card.citation, position) or has_flag_at(result.shown, position)
      }
    }
  }

  findings = check_card(card)
  dropped = ignored_positions(card, findings, ignored)
  shown = without_flags(findings, at => dropped.has(at))
  prove every finding in findings {
    every flag in finding.flags {
      if flag.risk == :negation { not dropped.has(finding.start + flag.at) }
    }
  }

  prove every sentence in sentences.split(card.passage) { is_covered(shown, sentence) } by {
    stays_covered(findings, shown, sentence)
  }

  Sifted { ignored_count: flag_count(findings) - flag_count(shown), shown }
}

fn flag_count(findings: [Finding]) -> Int {
  claim result == flags_in(findings).size

  findings.sum(finding => finding.flags.size)
}
