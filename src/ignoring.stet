// Leaves out the flags that the coach asked to ignore, and counts them.
import ./card_cuts { check_card, citation_and_opening }
import ./cards { Card }
import ./cuts { check, is_covered, skips_negation_at, stays_covered }
import ./findings {
  Finding, FlagPlace, flagged_positions, flags_in, has_flag_at, has_negation_at, without_flags,
}
import ./flags { Flag }
import ./issue_numbers { is_issue_number_at }
import ./phrases { Phrase, positions_in }
import ./quoting { word_start }
import ./run_on { may_run_on }
import ./sentence_cuts { crossed_out_negations }
import ./sentences
import ./views { View }

pub data Sifted { shown: List<Finding>, ignored_count: Int }

// Returns the positions in the card's whole text that are part of an ignored word or phrase.
fn phrase_positions(card: Card, ignored: [Phrase], view: View) -> List<Int> {
  if may_run_on(card) { return positions_in(card.whole_text(), ignored, view) }

  positions_in(card.citation, ignored, view)
    + positions_in(card.passage, ignored, view).map(at => card.passage_start() + at)
}

// Returns the flags of the words that have a skipped negation. One that's crossed out may only have
// a flag of another kind, as in "<s>non</s>violent". The hedge in "<s>might</s>never" is another
// word.
fn flags_on_negations(finding: Finding) -> List<Flag> {
  claim every flag in finding.flags {
    if flag.risk is :negation | :passed_negation { result.has(flag) }
  }

  sentence = finding.sentence
  flagged = finding.flags.filter(flag => flag.is_negation())
  positions = flagged.map(flag => flag.at) + crossed_out_negations(sentence)
  words = Set.of(positions.map(at => word_start(sentence, at)))
  finding.flags.filter(flag => {
    flag.is_negation() or (flag.view == :written and words.has(word_start(sentence, flag.at)))
  })
}

fn negation_positions(findings: [Finding]) -> Set<Int> {
  claim every position: Int {
    if has_negation_at(findings, position) { result.has(position) }
  }

  flagged_positions(findings.map(finding => Finding {
    ..finding,
    flags: flags_on_negations(finding),
  }))
}

spec fn is_in_phrase(card: Card, ignored: [Phrase], place: FlagPlace) -> Bool {
  phrase_positions(card, ignored, :written).has(place.position)
    or phrase_positions(card, ignored, place.view).has(place.position)
}

// A flag's word or phrase is looked for in the text as it's written, and in that flag's own view.
// So "may" isn't found for the flag on "may<s>be</s>".
fn phrase_places(card: Card, findings: [Finding], ignored: [Phrase]) -> List<FlagPlace> {
  claim every place in result { is_in_phrase(card, ignored, place) }

  written = phrase_positions(card, ignored, :written)
  var places = List<FlagPlace>()
  for view in View.all {
    if not findings.any(finding => finding.flags.any(flag => flag.view == view)) { continue }

    places.append(written.map(position => FlagPlace { position, view }))
    if view != :written {
      places.append(phrase_positions(card, ignored, view)
        .map(position => FlagPlace { position, view }))
    }
  }

  places
}

// SPEC.md says that a skipped negation is always flagged, so no negation can be ignored.
fn ignored_places(card: Card, findings: [Finding], ignored: [Phrase]) -> Set<FlagPlace> {
  claim every place in result {
    not ignored.is_empty() and is_in_phrase(card, ignored, place)
  }

  claim every place in result { not has_negation_at(findings, place.position) }
  claim if may_run_on(card) {
    every position in 0..citation_and_opening(card).size {
      if skips_negation_at(sentences.split(citation_and_opening(card)), position) {
        every view: View { not result.has(FlagPlace { position, view }) }
      }
    }
  }

  if findings.is_empty() or ignored.is_empty() { return Set() }

  // If a negation is parted at the citation's end, `findings` may only have its first half's flag.
  across: List<Finding> = if may_run_on(card) { check(citation_and_opening(card)) } else { [] }
  negations = negation_positions(findings + across)
  Set.of(phrase_places(card, findings, ignored).filter(place => not negations.has(place.position)))
}

pub fn sift(card: Card, ignored: [Phrase]) -> Sifted {
  // Each flag is either shown or counted, and never both.
  claim flags_in(result.shown) == flags_in(check_card(card)).filter(((place, _)) => {
    not ignored_places(card, check_card(card), ignored).has(place)
  })

  claim flags_in(result.shown).size + result.ignored_count == flags_in(check_card(card)).size

  // One that's in no ignored word or phrase is shown, with its own sentence.
  claim every finding in check_card(card) {
    every flag in finding.flags {
      if ignored.is_empty() or not is_in_phrase(card, ignored, finding.place_of(flag)) {
        any each in result.shown { each.sentence == finding.sentence and each.flags.has(flag) }
      }
    }
  }

  claim every finding in result.shown { not finding.flags.is_empty() }

  // Whatever is ignored, a skipped negation is flagged wherever `check_card` says that it is.
  claim every sentence in sentences.split(card.passage) { is_covered(result.shown, sentence) }
  claim every position in 0..card.citation.size {
    if skips_negation_at(sentences.split(card.citation), position) {
      is_issue_number_at(card.citation, position) or has_flag_at(result.shown, position)
    }
  }

  claim if may_run_on(card) {
    every position in 0..citation_and_opening(card).size {
      if skips_negation_at(sentences.split(citation_and_opening(card)), position) {
        is_issue_number_at(card.citation, position) or has_flag_at(result.shown, position)
      }
    }
  }

  findings = check_card(card)
  dropped = ignored_places(card, findings, ignored)
  shown = without_flags(findings, place => dropped.has(place))
  prove every finding in findings {
    every flag in finding.flags {
      if flag.risk == :negation { not dropped.has(finding.place_of(flag)) }
    }
  }

  prove every sentence in sentences.split(card.passage) { is_covered(shown, sentence) } by {
    stays_covered(findings, shown, sentence)
  }

  Sifted { ignored_count: flag_count(findings) - flag_count(shown), shown }
}

fn flag_count(findings: [Finding]) -> Int {
  claim result == flags_in(findings).size

  findings.sum(finding => finding.flags.size)
}
