// Lists the cards that the coach should look at, and why.
import ./card_cuts { check_card }
import ./cards { Card, has_digit }
import ./cuts { Finding, Risk }
import ./glyphs { full_text, has_spoken, spoken_text }
import ./overlaps { Overlap }
import ./script

table wording(risk: Risk) -> Str {
  :negation        => "Skips the negation"
  :condition       => "Skips the condition"
  :hedge           => "Skips the hedge"
  :reversed_word   => "Skips the negative part of"
  :made_negation   => "Makes a negation out of"
  :passed_negation => "Joins two sentences across the negation"
}

fn finding_lines(finding: Finding) -> List<Text> {
  sentence = finding.sentence
  reasons = finding.flags.map(flag => {
    "{wording(flag.risk)} \"{full_text(cuts.word_around(sentence, flag.at))}\"."
  })

  var lines: List<Text> = ["- {reasons.join(" ")}", "  Source: {full_text(sentence).trim()}"]
  if has_spoken(sentence) { lines.push("  Read:   {spoken_text(sentence)}") }
  lines
}

fn cut_lines(card: Card) -> List<Text> {
  check_card(card).flat_map(finding => finding_lines(finding))
}

// These are also how a card that was split up wrongly comes to the coach's notice.
fn layout_lines(card: Card) -> List<Text> {
  var lines = List<Text>()
  if card.claim_text is none { lines.push("- It has no claim.") }
  if not card.citation.is_empty() {
    if not has_digit(full_text(card.citation)) { lines.push("- Its citation has no date.") }
    if card.passage.is_empty() { lines.push("- It has no passage.") }
  } else if not card.passage.is_empty() {
    lines.push("- It has no citation.")
  }

  if not card.passage.is_empty() and not has_spoken(card.passage) {
    lines.push("- Nothing in its passage is highlighted.")
  }

  lines
}

fn overlap_lines(overlap: Overlap, all_cards: [Card]) -> List<Text> {
  shared = overlap.shared.map((other, count) => {
    "- Shares {count.with_noun("word", "words")} with the passage of card {other + 1} ({place(all_cards[other])})."
  })

  reread = overlap.reread.map((other, count) => {
    "- Reads {count.with_noun("word", "words")} that card {other + 1} has already read."
  })

  shared + reread
}

fn place(card: Card) -> Text {
  if card.speaker == card.file { card.file } else { "{card.speaker}, {card.file}" }
}

pub fn write(all_cards: [Card]) -> Text {
  all_overlaps = overlaps.find(all_cards.map(card => card.passage[..]))
  var entries = "", count = 0
  for index, card in all_cards {
    lines = cut_lines(card) + overlap_lines(all_overlaps[index], all_cards) + layout_lines(card)
    if lines.is_empty() { continue }

    count += 1
    entries.add("\n{script.card_title(index, card)} ({place(card)})\n")
    for line in lines { entries.add("   {line}\n") }
  }

  "CARDS TO REVIEW: {count} of {all_cards.size}\n{entries}"
}
