// Groups a document's paragraphs into cards. A claim is a heading, its citation is the paragraph
// after it, and its passage is the rest, up to the next heading.
import unicode
import ./document { Paragraph }
import ./glyphs { Glyph, full_text, has_spoken, line_break, read_glyphs, spoken_text, spoken_words }
import ./speakers { Convention }

// A claim with nothing under it is the debater's own argument, which is read too.
pub data Card {
  file: Text = "",
  speaker: Text = "",
  claim_text: Text? = none,
  citation: List<Glyph> = [],
  passage: List<Glyph> = [],  // There's a '\n' between its paragraphs.
}

// Debate templates use Heading 4 for a claim, and the larger headings for sections.
const usual_claim_level = 4

fn claim_level(paragraphs: [Paragraph]) -> Int {
  levels = paragraphs.filter_map(paragraph => paragraph.heading_level)
  if levels.has(usual_claim_level) {
    usual_claim_level
  } else {
    levels.max() else usual_claim_level
  }
}

pub fn has_digit(text: Str) -> Bool { text.bytes.any(byte => byte.is_digit()) }

fn is_lower_case(word: Str) -> Bool {
  word.char_list().first_items(1).any(char => unicode.is_lower(char))
}

// Says whether text is just names and a date, as "Smith et al. 19" is.
fn is_author_and_date(text: Str) -> Bool {
  has_digit(text) and text.words().all(word => {
    word is "and" | "et" | "al" | "al." | "al.," | "de" | "van" | "von" | "in"
      or not is_lower_case(word)
  })
}

// A card may lack its citation, and a passage usually has more highlighted than an author and date.
fn is_marked_like_citation(text: [Glyph]) -> Bool {
  not has_spoken(text) or is_author_and_date(spoken_text(text))
}

const max_words_to_date = 10

fn has_early_date(line: [Glyph]) -> Bool {
  spoken_words(full_text(line)).first_items(max_words_to_date).any(word => has_digit(word))
}

// Returns how much of a card's first paragraph is its citation: all, the first line, or none.
fn citation_size(paragraph: [Glyph], card_size: Size) -> Size {
  claim result == 0
    or result == paragraph.size
    or (result < paragraph.size and paragraph[result].char == '\n')
  claim if read_glyphs(paragraph).size == 0 { result == paragraph.size }

  if is_marked_like_citation(paragraph) { return paragraph.size }

  line = paragraph[..paragraph.find_where(glyph => glyph.char == '\n') else paragraph.size]
  is_citation = is_marked_like_citation(line) or (line.size < card_size and has_early_date(line))
  if is_citation { line.size } else { 0 }
}

// Says whether text ends with a bracket, or with a name and a date, as in "of Energy 21".
fn ends_like_citation(text: Str) -> Bool {
  text.trim_suffix(".").bytes.last() is some(')' | ']')
    or (spoken_words(text).last_items(2) is [name, date]
      and not is_lower_case(name)
      and has_digit(date))
}

// Says whether the citation may really be the start of the passage, which goes on from it.
pub fn Card.may_run_on(self) -> Bool {
  if @citation.is_empty() { return false }

  first = @passage.first_where(glyph => glyph.is_in_word()) else return false
  if is_marked_like_citation(@citation) { return unicode.is_lower(first.char) }

  // Only a digit made this line the citation, so where there's doubt, it goes on.
  not (ends_like_citation(full_text(@citation)) and unicode.is_upper(first.char))
}

spec fn text_of(body: [Paragraph]) -> [Glyph] {
  last = body.last() else return []
  before = text_of(body[..body.size - 1])
  if before.size == 0 { last.glyphs } else { before + [line_break] + last.glyphs }
}

fn join_paragraphs(body: [Paragraph]) -> List<Glyph> {
  claim result == text_of(body)
  claim read_glyphs(result) == body.flat_map(paragraph => read_glyphs(paragraph.glyphs))
  claim if body.first() is some(first) {
    first.glyphs.is_prefix_of(result)
      and (first.glyphs.size == 0
        or result.size == first.glyphs.size
        or result[first.glyphs.size] == line_break)
  }

  var text = List<Glyph>()
  for paragraph in body {
    if not text.is_empty() { text.push(line_break) }
    text.extend(paragraph.glyphs)
  }

  text
}

// The text is the citation and then the passage. Only a line break between them is in neither.
spec fn is_split_of(card: Card, text: [Glyph]) -> Bool {
  size = card.citation.size
  if size == 0 { return card.passage == text }

  card.citation.is_prefix_of(text)
    and if size == text.size {
      card.passage.size == 0
    } else {
      text[size].char == '\n' and card.passage == text[size + 1..]
    }
}

spec fn read_in(card: Card) -> [Glyph] { read_glyphs(card.citation) + read_glyphs(card.passage) }

fn make_card(file: Str, speaker: Str, claim_text: Text?, body: [Paragraph]) -> Card {
  claim result.file == file and result.speaker == speaker and result.claim_text == claim_text
  claim is_split_of(result, text_of(body))
  claim read_in(result) == body.flat_map(paragraph => read_glyphs(paragraph.glyphs))

  // A citation never goes past the first paragraph, and is all of it if none of it is highlighted.
  claim if body.first() is some(first) {
    result.citation.is_prefix_of(first.glyphs)
      and (read_glyphs(first.glyphs).size > 0 or result.citation == first.glyphs)
  }

  text = join_paragraphs(body)
  size = if body.first() is some(first) { citation_size(first.glyphs, text.size) } else { 0 }
  passage = if 0 < size < text.size { text[size + 1..] } else { text[size..] }  // Drops the '\n'.
  Card { file, speaker, claim_text, citation: text[..size], passage }
}

// What a file's headings stand for.
type Layout { claim_level: Int, convention: Convention }

fn Layout.of(paragraphs: [Paragraph]) -> Layout {
  Layout { claim_level: claim_level(paragraphs), convention: Convention.used_in(paragraphs) }
}

// A heading that's smaller than a claim is a subtitle in the passage, unless it names a speaker.
fn Layout.starts_section(self, paragraph: Paragraph) -> Bool {
  paragraph.heading_level is some(level)
    and (level <= @claim_level or @convention.speaker_in(paragraph) is not none)
}

// A heading, and the paragraphs that come before the next one.
type Section { heading: Paragraph?, body: List<Paragraph> }

fn split_sections(paragraphs: [Paragraph], layout: Layout) -> List<Section> {
  var sections: List<Section> = [Section { heading: none, body: [] }]
  for paragraph in paragraphs {
    if layout.starts_section(paragraph) {
      sections.push(Section { heading: paragraph, body: [] })
    } else {
      sections[sections.size - 1].body.push(paragraph)
    }
  }

  sections
}

// Highlighted text that has no claim above it still makes a card, so that it isn't lost. Until a
// heading names a speaker, the file's name stands for one.
pub fn find_cards(file: Str, paragraphs: [Paragraph]) -> List<Card> {
  layout = Layout.of(paragraphs)
  var cards = List<Card>(), speaker: Text = file
  for section in split_sections(paragraphs, layout) {
    var claim_text: Text? = none
    if section.heading is some(heading) {
      if layout.convention.speaker_in(heading) is some(name) {
        speaker = name
      } else if heading.heading_level == layout.claim_level {
        claim_text = full_text(heading.glyphs)
      }
    }

    if claim_text is not none or section.body.any(paragraph => has_spoken(paragraph.glyphs)) {
      cards.push(make_card(file, speaker, claim_text, section.body))
    }
  }

  cards
}
