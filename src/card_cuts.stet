// Checks the cuts of a whole card. What was taken for a citation may really be the start of the
// passage, so its cuts are checked too.
import ./cards { Card, text_of_card }
import ./cuts { check, is_covered, skips_negation_at }
import ./findings {
  Finding, flagged_positions, has_flag_at, has_negation_at, quotes, without_flags,
}
import ./flags { Flag }
import ./glyphs { Glyph, has_spoken, read_glyphs }
import ./issue_numbers { is_issue_number_at }
import ./run_on { may_run_on }
import ./sentences

spec fn has_flag(findings: [Finding], sentence: [Glyph], flag: Flag) -> Bool {
  any finding in findings { finding.sentence == sentence and finding.flags.has(flag) }
}

fn check_citation(citation: [Glyph]) -> List<Finding> {
  // It has every flag that the same text would have as a passage, except those on issue numbers.
  claim every finding in check(citation) {
    every flag in finding.flags {
      is_issue_number_at(citation, finding.place_of(flag).position)
        or has_flag(result, finding.sentence, flag)
    }
  }

  claim every position in 0..citation.size {
    if skips_negation_at(sentences.split(citation), position) {
      is_issue_number_at(citation, position) or has_negation_at(result, position)
    }
  }

  claim every finding in result { quotes(finding, citation) }

  without_flags(check(citation), place => is_issue_number_at(citation, place.position))
}

// Returns a passage as far as the end of the first sentence that's read from.
fn opening_of(passage: [Glyph]) -> [Glyph] {
  claim result.is_prefix_of(passage) and (result == passage or read_glyphs(result).size > 0)

  all_sentences = sentences.split(passage)
  var size = 0
  for index, sentence in all_sentences {
    invariant size == all_sentences[..index].flat_map(each => each).size

    prove passage[size..size + sentence.size] == sentence
    size += sentence.size
    if has_spoken(sentence) { break }
  }

  passage[..size]
}

// What comes before the passage can't change any flag after its opening.
pub fn citation_and_opening(card: Card) -> List<Glyph> {
  // It has the whole citation, and some of the passage that's read, unless it has all the passage.
  claim result.size > card.citation.size and result.is_prefix_of(text_of_card(card))
  claim result[card.passage_start()..] == card.passage
    or read_glyphs(result[card.passage_start()..]).size > 0

  card.whole_text()[..card.passage_start() + opening_of(card.passage).size]
}

// Finds the cuts that only show when a citation and its passage are taken as one text.
fn check_across(card: Card, known: [Finding]) -> List<Finding> {
  claim every position in 0..citation_and_opening(card).size {
    if skips_negation_at(sentences.split(citation_and_opening(card)), position) {
      is_issue_number_at(card.citation, position)
        or has_flag_at(known, position)
        or has_flag_at(result, position)
    }
  }

  claim every finding in result { quotes(finding, citation_and_opening(card)) }

  flagged = flagged_positions(known)
  without_flags(
    check(citation_and_opening(card)),
    place => is_issue_number_at(card.citation, place.position) or flagged.has(place.position),
  )
}

// Positions are those in the card's whole text.
pub fn check_card(card: Card) -> List<Finding> {
  // A listed negation that's skipped in a sentence that's read from is flagged: in the passage,
  claim every sentence in sentences.split(card.passage) { is_covered(result, sentence) }

  // in the citation, unless it's an issue number,
  claim every position in 0..card.citation.size {
    if skips_negation_at(sentences.split(card.citation), position) {
      is_issue_number_at(card.citation, position) or has_negation_at(result, position)
    }
  }

  // and in a sentence that goes on from one into the other.
  claim if may_run_on(card) {
    every position in 0..citation_and_opening(card).size {
      if skips_negation_at(sentences.split(citation_and_opening(card)), position) {
        is_issue_number_at(card.citation, position) or has_flag_at(result, position)
      }
    }
  }

  // No other flag of the citation or the passage is dropped, and each finding quotes this card.
  claim check_citation(card.citation).is_prefix_of(result)
  claim every finding in check(card.passage) {
    any kept in result {
      kept.sentence == finding.sentence and kept.flags == finding.flags
    }
  }

  claim every finding in result { quotes(finding, text_of_card(card)) }

  in_citation = check_citation(card.citation)
  in_passage = check(card.passage)
    .map(finding => Finding { ..finding, start: card.passage_start() + finding.start })
  across: List<Finding> = if may_run_on(card) {
    check_across(card, in_citation + in_passage)
  } else {
    []
  }

  in_citation + across + in_passage
}
