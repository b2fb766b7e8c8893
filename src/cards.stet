// Groups a document's paragraphs into cards. A claim is a heading, its citation is the paragraph
// after it, perhaps with a second line, and its passage is the rest, up to the next heading.
import unicode
import ./document { Paragraph }
import ./formats { SpeechName }
import ./glyphs {
  Glyph, full_text, has_spoken, is_read, line_break, read_glyphs, spoken_text, spoken_words,
  without_removed,
}
import ./listed_words { removes_negation }
import ./second_citations { year_end }
import ./sections { Layout, Section, read_in_section, read_outside_headings, split_sections }

// A claim with nothing under it is the debater's own argument, which is read too.
pub data Card {
  file: Text = "",
  speaker: Text = "",
  speech: SpeechName? = none,
  claim_text: Text? = none,
  citation: List<Glyph> = [],
  // Where the break before the citation's second line is, if it has one.
  second_line_at: Size? = none,
  passage: List<Glyph> = [],  // There's a '\n' between its paragraphs.
}

// Returns the citation and the passage as one text, with a line break between them.
pub fn Card.whole_text(self) -> List<Glyph> {
  // Other claims call this, so it's spelled out once more for them.
  claim result == @citation + [line_break] + @passage

  @citation + [line_break] + @passage
}

pub fn Card.passage_start(self) -> Int {
  claim 0 <= result <= @whole_text().size and @whole_text()[result..] == @passage

  @citation.size + 1
}

pub fn has_digit(text: Str) -> Bool { text.bytes.any(byte => byte.is_digit()) }

pub fn is_lower_case(word: Str) -> Bool {
  word.char_list().first_items(1).any(char => unicode.is_lower(char))
}

// Says whether text is just names and a date, as "Smith et al. 19" is.
fn is_author_and_date(text: Str) -> Bool {
  has_digit(text) and text.words().all(word => {
    word is "and" | "et" | "al" | "al." | "al.," | "de" | "van" | "von" | "in"
      or not is_lower_case(word)
  })
}

// A card may lack its citation, and a passage usually has more highlighted than an author and date.
pub fn is_marked_like_citation(text: [Glyph]) -> Bool {
  not has_spoken(text) or is_author_and_date(spoken_text(text))
}

const max_words_to_date = 10

fn has_early_date(line: [Glyph]) -> Bool {
  spoken_words(full_text(line)).first_items(max_words_to_date).any(word => has_digit(word))
}

fn first_line(text: [Glyph]) -> [Glyph] {
  text[..text.find_where(glyph => glyph.char == '\n') else text.size]
}

// Returns how much of a card's first paragraph is its citation: all, the first line, or none.
fn citation_size(paragraph: [Glyph], card_size: Size) -> Size {
  claim result == 0
    or result == paragraph.size
    or (result < paragraph.size and paragraph[result].char == '\n')
  claim if read_glyphs(paragraph).size == 0 { result == paragraph.size }

  if is_marked_like_citation(paragraph) { return paragraph.size }

  line = first_line(paragraph)
  is_citation = is_marked_like_citation(line) or (line.size < card_size and has_early_date(line))
  if is_citation { line.size } else { 0 }
}

table closing_bracket(opening: Char) -> Char? {
  '('  => ')'
  '['  => ']'
  else => none
}

// Says whether text opens with a bracket, and has at most one word after that closes.
fn is_bracketed(text: [Glyph]) -> Bool {
  opening = text.first()?.char else return false
  closing = closing_bracket(opening) else return false
  var depth = 0
  for at, glyph in text {
    if glyph.char == opening { depth += 1 }
    if glyph.char == closing { depth -= 1 }
    if depth == 0 { return spoken_words(full_text(text[at + 1..])).size <= 1 }
  }

  false
}

// Removed words needn't count, but a negation among them may belong to the passage's first
// sentence.
fn is_second_line(text: [Glyph]) -> Bool {
  not has_spoken(text)
    and (is_bracketed(text) or (is_bracketed(without_removed(text)) and not removes_negation(text)))
}

// Returns how much of the paragraph after a citation belongs to it: all, the first line, or none.
fn second_line_size(paragraph: [Glyph]) -> Size? {
  claim if result is some(size) {
    (size == paragraph.size or (size < paragraph.size and paragraph[size].char == '\n'))
      and read_glyphs(paragraph[..size]).size == 0
      and is_second_line(paragraph[..size])
  }

  if is_second_line(paragraph) { return paragraph.size }

  line = first_line(paragraph)
  if is_second_line(line) { line.size } else { none }
}

spec fn text_of(body: [Paragraph]) -> [Glyph] {
  last = body.last() else return []
  before = text_of(body[..body.size - 1])
  if before.size == 0 { last.glyphs } else { before + [line_break] + last.glyphs }
}

fn join_paragraphs(body: [Paragraph]) -> List<Glyph> {
  claim result == text_of(body)
  claim read_glyphs(result) == body.flat_map(paragraph => read_glyphs(paragraph.glyphs))
  claim if body.first() is some(first) {
    first.glyphs.is_prefix_of(result)
      and (first.glyphs.size == 0
        or result.size == first.glyphs.size
        or result[first.glyphs.size] == line_break)
  }

  var text = List<Glyph>()
  for paragraph in body {
    if not text.is_empty() { text.push(line_break) }
    text.extend(paragraph.glyphs)
  }

  text
}

// The text of the first paragraphs is some whole lines of the text of all of them.
proof fn lines_of_first(body: [Paragraph], count: Int) {
  require 0 <= count <= body.size
  claim text_of(body[..count]).is_prefix_of(text_of(body))
  claim text_of(body[..count]).size == 0 or is_line_end(text_of(body), text_of(body[..count]).size)

  if count < body.size { lines_of_first(body[..body.size - 1], count) }
}

// Where the first `count` paragraphs end in the joined text.
spec fn end_of(body: [Paragraph], count: Int) -> Int {
  require 0 <= count <= body.size

  text_of(body[..count]).size
}

// Returns what's left of the paragraph that has this position of the joined text.
fn rest_of_paragraph(body: [Paragraph], at: Size) -> [Glyph] {
  claim if at <= text_of(body).size {
    result.is_prefix_of(text_of(body)[at..]) and is_line_end(text_of(body), at + result.size)
  }

  claim if body.first() is some(first) and at < first.glyphs.size { result == first.glyphs[at..] }
  claim every count in 1..=body.size {
    if at < end_of(body, count) { at + result.size <= end_of(body, count) }
  }

  claim every count in 1..=body.size {
    if end_of(body, count - 1) < at < end_of(body, count) {
      at + result.size == end_of(body, count)
    }
  }

  var start = 0
  for index, paragraph in body {
    invariant start <= at
      and start
        == if text_of(body[..index]).size == 0 { 0 } else { text_of(body[..index]).size + 1 }

    proof lines_of_first(body, index + 1)
    prove every count in 0..=index { end_of(body, count) <= end_of(body, index) }
    prove every count in index + 1..=body.size { end_of(body, index + 1) <= end_of(body, count) }

    end = start + paragraph.glyphs.size
    if end == 0 { continue }
    if at <= end { return paragraph.glyphs[at - start..] }
    start = end + 1
  }

  []
}

spec fn is_line_end(text: [Glyph], at: Int) -> Bool {
  at == text.size or text.get(at)?.char == '\n'
}

// If the first lines have nothing left, and the next opens with names and a year, returns its
// start.
fn replacement_start(text: [Glyph]) -> Size? {
  claim if result is some(start) {
    start < text.size and every at in 0..start { not text[at].is_remaining_ink() }
  }

  first_ink = try text.find_where(glyph => glyph.is_remaining_ink())
  start = 1 + try text[..first_ink].find_last_where(glyph => glyph.char == '\n')
  if year_end(without_removed(first_line(text[start..]))) is none { none } else { start }
}

spec fn has_remaining_ink(paragraph: Paragraph) -> Bool {
  any glyph in paragraph.glyphs { glyph.is_remaining_ink() }
}

// A stretch with nothing left, at the start of the text, stops short of any paragraph that has
// some.
proof fn starts_before_end(body: [Paragraph], index: Int, start: Int) {
  require 0 <= index < body.size and 0 <= start <= text_of(body).size
  require every at in 0..start { not text_of(body)[at].is_remaining_ink() }
  claim if has_remaining_ink(body[index]) { start < end_of(body, index + 1) }

  lines_of_first(body, index + 1)
}

// Returns the size of the citation without any second line. It includes any lines that it replaces.
fn first_part_size(body: [Paragraph], text: [Glyph]) -> Size {
  proved require text == text_of(body)
  claim result == 0 or is_line_end(text, result)
  claim if body.first() is some(first) {
    read_glyphs(first.glyphs).size > 0 or result >= first.glyphs.size
  }

  claim every index, paragraph in body {
    if has_remaining_ink(paragraph) { result <= end_of(body, index + 1) }
  }

  claim if body.first() is some(first) and replacement_start(text) is none {
    result <= first.glyphs.size
  }

  claim if replacement_start(text) is some(start) {
    every count in 1..=body.size {
      if end_of(body, count - 1) < start < end_of(body, count)
          and read_glyphs(text[start..end_of(body, count)]).size == 0 {
        result == end_of(body, count)
      }
    }
  }

  proof lines_of_first(body, min(body.size, 1))
  prove every index in 0..body.size { end_of(body, 1) <= end_of(body, index + 1) }

  if replacement_start(text) is some(start) {
    prove every index, paragraph in body {
      if has_remaining_ink(paragraph) { start < end_of(body, index + 1) }
    } by {
      starts_before_end(body, index, start)
    }

    size = citation_size(rest_of_paragraph(body, start), text.size - start)
    if size > 0 { return start + size }
  }

  if body.first() is some(first) { citation_size(first.glyphs, text.size) } else { 0 }
}

// The text is the citation and then the passage. Only a line break between them is in neither.
spec fn is_split_of(card: Card, text: [Glyph]) -> Bool {
  size = card.citation.size
  if size == 0 { return card.passage == text }

  card.citation.is_prefix_of(text)
    and if size == text.size {
      card.passage.size == 0
    } else {
      text[size].char == '\n' and card.passage == text[size + 1..]
    }
}

spec fn read_in(card: Card) -> [Glyph] { read_glyphs(card.citation) + read_glyphs(card.passage) }

fn make_card(
  file: Str,
  speaker: Str,
  speech: SpeechName?,
  claim_text: Text?,
  body: [Paragraph],
) -> Card {
  claim result.file == file and result.speaker == speaker and result.speech == speech
  claim result.claim_text == claim_text
  claim is_split_of(result, text_of(body))
  claim read_in(result) == body.flat_map(paragraph => read_glyphs(paragraph.glyphs))

  // A citation has all of the first paragraph if none of that is highlighted.
  claim if body.first() is some(first) and read_glyphs(first.glyphs).size == 0 {
    first.glyphs.is_prefix_of(result.citation)
  }

  // One that replaces a removed citation has the rest of its own paragraph on the same terms.
  claim if replacement_start(join_paragraphs(body)) is some(start) {
    every count in 1..=body.size {
      if end_of(body, count - 1) < start < end_of(body, count)
          and read_glyphs(join_paragraphs(body)[start..end_of(body, count)]).size == 0 {
        result.citation.size >= end_of(body, count)
      }
    }
  }

  // It has nothing that's highlighted after the first paragraph that has anything left, which is
  // the replacement's if there is one.
  claim every index, paragraph in body {
    if has_remaining_ink(paragraph) {
      every at in end_of(body, index + 1)..result.citation.size { not is_read(result.citation[at]) }
    }
  }

  // All that it has after that paragraph is a second line, which is unread and in brackets.
  claim every index, paragraph in body {
    if has_remaining_ink(paragraph) {
      (result.second_line_at else result.citation.size) <= end_of(body, index + 1)
    }
  }

  claim if result.second_line_at is some(at) {
    at < result.citation.size and is_second_line(result.citation[at + 1..])
  }

  // With no replacement, that holds of the very first paragraph, even a wholly removed one.
  claim if body.first() is some(first) and replacement_start(join_paragraphs(body)) is none {
    (result.second_line_at else result.citation.size) <= first.glyphs.size
  }

  text = join_paragraphs(body)
  first_size = first_part_size(body, text)
  second_size = if first_size > 0 {
    second_line_size(rest_of_paragraph(body, first_size + 1))
  } else {
    none
  }

  size = if second_size is some(more) { first_size + 1 + more } else { first_size }
  second_line_at = second_size.map(_ => first_size)
  passage = if 0 < size < text.size { text[size + 1..] } else { text[size..] }  // Drops the '\n'.
  Card { file, speaker, speech, claim_text, citation: text[..size], second_line_at, passage }
}

// The last speaker that these sections name.
spec fn speaker_after(sections: [Section], file: [u8]) -> [u8] {
  last = sections.last() else return file
  match last.heading {
    :speaker(name) => name.bytes
    :speech(name, true) => name.label.bytes
    else => speaker_after(sections[..sections.size - 1], file)
  }
}

// The last speech that these sections name.
spec fn speech_after(sections: [Section]) -> SpeechName? {
  last = try sections.last()
  if last.heading is :speech(name, _) { name } else { speech_after(sections[..sections.size - 1]) }
}

// In order, there's one card for each section that has a claim or any highlighted text.
spec fn are_cards_of(cards: [Card], sections: [Section], file: [u8]) -> Bool {
  section = sections.last() else return cards.size == 0
  earlier = sections[..sections.size - 1]
  if section.heading is not :card_claim(_) and read_in_section(section).size == 0 {
    return are_cards_of(cards, earlier, file)
  }

  card = cards.last() else return false
  card.file.bytes == file
    and card.speaker.bytes == speaker_after(sections, file)
    and card.speech == speech_after(sections)
    and (if section.heading is :card_claim(text) {
      card.claim_text == text
    } else {
      card.claim_text is none
    })
    and is_split_of(card, text_of(section.body))
    and are_cards_of(cards[..cards.size - 1], earlier, file)
}

fn cards_of(file: Str, sections: [Section]) -> List<Card> {
  claim are_cards_of(result, sections, file)
  claim result.flat_map(card => read_in(card))
    == sections.flat_map(section => read_in_section(section))

  var cards = List<Card>(), speaker: Text = file, speech: SpeechName? = none
  for at, section in sections {
    invariant are_cards_of(cards, sections[..at], file)
    invariant speaker.bytes == speaker_after(sections[..at], file)
    invariant speech == speech_after(sections[..at])
    invariant cards.flat_map(card => read_in(card))
      == sections[..at].flat_map(section => read_in_section(section))

    if section.heading is :speaker(name) { speaker = name }
    if section.heading is :speech(name, is_speaker) {
      speech = name
      if is_speaker { speaker = name.label }
    }

    claim_text: Text? = if section.heading is :card_claim(text) { text } else { none }
    if claim_text is not none or section.body.any(paragraph => has_spoken(paragraph.glyphs)) {
      cards.push(make_card(file, speaker, speech, claim_text, section.body))
    }
  }

  cards
}

// Highlighted text that has no claim above it still makes a card, so that it isn't lost. Until a
// heading names a speaker, the file's name stands for one.
pub fn find_cards(file: Str, paragraphs: [Paragraph]) -> List<Card> {
  // Each section with a claim or highlighted text is one card, with that section's claim, speaker,
  // speech and text.
  claim are_cards_of(result, split_sections(paragraphs, Layout.of(paragraphs)), file)

  // No highlighted character outside a heading is lost, doubled or moved, and none is added.
  claim result.flat_map(card => read_in(card))
    == read_outside_headings(paragraphs, Layout.of(paragraphs))

  cards_of(file, split_sections(paragraphs, Layout.of(paragraphs)))
}
