// Leaves out the flags that the coach asked to ignore, and counts them.
import ./card_cuts { check_card, citation_and_opening, flagged_positions, without_flags }
import ./cards { Card }
import ./cuts { Finding, check, flags_on_negations }
import ./glyphs { line_break }
import ./phrases { Phrase, positions_in }

pub data Sifted { shown: List<Finding>, ignored_count: Int }

// Positions count as they do in `check_card`.
fn phrase_positions(card: Card, ignored: [Phrase]) -> List<Int> {
  if card.may_run_on() {
    return positions_in(card.citation + [line_break] + card.passage, ignored)
  }

  positions_in(card.citation, ignored)
    + positions_in(card.passage, ignored).map(at => card.citation.size + 1 + at)
}

// SPEC.md says that a skipped negation is always flagged, so these can't be ignored.
fn negation_positions(card: Card, findings: [Finding]) -> Set<Int> {
  // If a negation is parted at the citation's end, `findings` may only have its first half's flag.
  across: List<Finding> = if card.may_run_on() { check(citation_and_opening(card)) } else { [] }
  flagged_positions((findings + across).map(finding => Finding {
    ..finding,
    flags: flags_on_negations(finding),
  }))
}

pub fn sift(card: Card, ignored: [Phrase]) -> Sifted {
  findings = check_card(card)
  if findings.is_empty() or ignored.is_empty() {
    return Sifted { shown: findings, ignored_count: 0 }
  }

  dropped = Set.of(phrase_positions(card, ignored)).difference(negation_positions(card, findings))
  Sifted {
    shown: without_flags(findings, at => dropped.has(at)),
    ignored_count: findings.sum(
      finding => finding.flags.count(flag => dropped.has(finding.start + flag.at))
    ),
  }
}
