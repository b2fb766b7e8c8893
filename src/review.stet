// Lists the cards that the coach should look at, and why.
import ./cards { Card }
import ./citations { has_digit }
import ./findings { Finding }
import ./flags { Flag, Risk }
import ./glyphs {
  Glyph, full_text, glyphs_at, has_spoken, read_glyphs, spoken_line, spoken_text, whole_line,
  without_removed,
}
import ./ignoring { sift }
import ./overlaps { Overlap }
import ./phrases { Phrase }
import ./script
import ./second_citations

table wording(risk: Risk) -> Str {
  :negation        => "Skips the negation"
  :condition       => "Skips the condition"
  :hedge           => "Skips the hedge"
  :reversed_word   => "Skips the negative part of"
  :made_negation   => "Makes a negation out of"
  :passed_negation => "Joins two sentences across the negation"
}

spec fn reason_of(flag: Flag, sentence: [Glyph]) -> [u8] {
  if any at in flag.word { at >= sentence.size } { return [] }
  "{wording(flag.risk)} \"".bytes + whole_line(flag.word.map(at => sentence[at])) + "\".".bytes
}

// Each flag's reason, then the source's sentence, and then what's read of it.
spec fn lines_of(finding: Finding) -> [[u8]] {
  sentence = finding.sentence
  reasons = finding.flags.map(flag => reason_of(flag, sentence))
  reading = if read_glyphs(sentence).size > 0 {
    ["  Read:   ".bytes + spoken_line(sentence)]
  } else {
    []
  }

  ["- ".bytes + reasons.join(" "), "  Source: ".bytes + whole_line(sentence).trim()] + reading
}

fn reason(flag: Flag, sentence: [Glyph]) -> Text {
  claim result.bytes == reason_of(flag, sentence)

  "{wording(flag.risk)} \"{full_text(glyphs_at(sentence, flag.word))}\"."
}

fn finding_lines(finding: Finding) -> List<Text> {
  claim result.map(line => line.bytes) == lines_of(finding)

  sentence = finding.sentence
  reasons = finding.flags.map(flag => reason(flag, sentence))
  var lines: List<Text> = ["- {reasons.join(" ")}", "  Source: {full_text(sentence).trim()}"]
  if has_spoken(sentence) { lines.push("  Read:   {spoken_text(sentence)}") }
  lines
}

fn cut_lines(findings: [Finding]) -> List<Text> {
  claim result.map(line => line.bytes) == findings.flat_map(finding => lines_of(finding))

  var lines = List<Text>()
  for finding in findings { lines.append(finding_lines(finding)) }

  lines
}

// These are also how a card that was split up wrongly comes to the coach's notice.
fn layout_lines(card: Card) -> List<Text> {
  var lines = List<Text>()
  if card.claim_text is none { lines.push("- It has no claim.") }

  citation = without_removed(card.citation)
  if not citation.is_empty() {
    if not has_digit(full_text(citation)) { lines.push("- Its citation has no date.") }
    if card.passage.is_empty() { lines.push("- It has no passage.") }
  } else if not card.passage.is_empty() {
    lines.push("- It has no citation.")
  }

  if not card.passage.is_empty() and not has_spoken(card.passage) {
    lines.push("- Nothing in its passage is highlighted.")
  }

  lines
}

fn second_citation_lines(card: Card) -> List<Text> {
  second_citations.find(card.passage).map(quote => "- It may have a second citation: \"{quote}\".")
}

fn overlap_lines(overlap: Overlap, all_cards: [Card]) -> List<Text> {
  shared = overlap.shared.map((other, count) => {
    "- Shares {count.with_noun("word", "words")} with the passage of card {other + 1} ({place(all_cards[other])})."
  })

  reread = overlap.reread.map((other, count) => {
    "- Reads {count.with_noun("word", "words")} that card {other + 1} has already read."
  })

  shared + reread
}

fn place(card: Card) -> Text {
  if card.speaker == card.file { card.file } else { "{card.speaker}, {card.file}" }
}

// The card's number, claim and place, with every one of these findings below them.
spec fn listing_of(index: Int, card: Card, findings: [Finding]) -> [u8] {
  place = if card.speaker == card.file {
    card.file.bytes
  } else {
    "{card.speaker}, {card.file}".bytes
  }

  "\n".bytes
    + script.title_of(index, card)
    + " (".bytes
    + place
    + ")\n".bytes
    + indented(findings.flat_map(finding => lines_of(finding)))
}

spec fn indented(lines: [[u8]]) -> [u8] { lines.flat_map(line => "   ".bytes + line + "\n".bytes) }

fn indent(lines: [Text]) -> Text {
  claim result.bytes == indented(lines.map(line => line.bytes))

  var text = ""
  for line in lines { text.add("   {line}\n") }

  text
}

// Returns none if there's nothing to review.
fn card_entry(index: Size, card: Card, findings: [Finding], other_lines: [Text]) -> Text? {
  claim (result is none) == (findings.is_empty() and other_lines.is_empty())
  claim if result is some(entry) {
    entry.bytes == listing_of(index, card, findings) + indented(other_lines.map(line => line.bytes))
  }

  lines = cut_lines(findings) + other_lines
  if lines.is_empty() { return none }

  "\n{script.card_title(index, card)} ({place(card)})\n{indent(lines)}"
}

pub spec fn lists_findings(review: [u8], index: Int, card: Card, findings: [Finding]) -> Bool {
  findings.size == 0 or review.contains(listing_of(index, card, findings))
}

fn ignored_note(count: Int) -> Text {
  match count {
    0 => ""
    1 => " (1 flag ignored)"
    else => " ({count} flags ignored)"
  }
}

pub fn write(all_cards: [Card], ignored: [Phrase] = []) -> Text {
  // A card that has findings left is in the review, with all of them.
  claim every index, card in all_cards {
    lists_findings(result, index, card, sift(card, ignored).shown)
  }

  // No ignored flag is listed, and the first line counts them all.
  claim before card_entry(_, card, findings, _) { findings == sift(card, ignored).shown }
  claim any ignored_note(total) returned note {
    total == all_cards.sum(card => sift(card, ignored).ignored_count) and result.contains(note)
  }

  // Cards are compared by their passages alone, and never by a claim or a citation.
  claim before overlaps.find(passages) {
    passages.size == all_cards.size
      and every index, card in all_cards { passages[index] == card.passage }
  }

  all_overlaps = overlaps.find(all_cards.map(card => card.passage[..]))
  var entries = "", count = 0, ignored_count = 0
  for index, card in all_cards {
    invariant ignored_count == all_cards[..index].sum(each => sift(each, ignored).ignored_count)
    invariant every done in 0..index {
      lists_findings(entries, done, all_cards[done], sift(all_cards[done], ignored).shown)
    }

    other_lines = overlap_lines(all_overlaps[index], all_cards)
      + layout_lines(card)
      + second_citation_lines(card)
    sifted = sift(card, ignored)
    ignored_count += sifted.ignored_count
    entry = card_entry(index, card, sifted.shown, other_lines) else continue
    count += 1
    entries.add(entry)
  }

  "CARDS TO REVIEW: {count} of {all_cards.size}{ignored_note(ignored_count)}\n{entries}"
}
