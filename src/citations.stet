// Tells where a card's citation ends and its passage begins. A citation is the first paragraph or
// its first line, with any removed lines that it replaces, and perhaps a second line in brackets.
import unicode
import ./body_text {
  end_of, is_line_end, join_paragraphs, lines_of_first, rest_of_paragraph, text_of,
}
import ./document { Paragraph }
import ./glyphs {
  Glyph, full_text, has_spoken, is_read, read_glyphs, spoken_text, spoken_words, without_removed,
}
import ./listed_words { removes_negation }
import ./second_citations { year_end }

// The fields are those of a Card.
pub data SplitBody { citation: List<Glyph>, second_line_at: Size?, passage: List<Glyph> }

pub fn split_body(body: [Paragraph]) -> SplitBody {
  // A citation has all of the first paragraph if none of that is highlighted.
  claim if body.first() is some(first) and read_glyphs(first.glyphs).size == 0 {
    first.glyphs.is_prefix_of(result.citation)
  }

  // One that replaces a removed citation has the rest of its own paragraph on the same terms.
  claim if replacement_start(join_paragraphs(body)) is some(start) {
    every count in 1..=body.size {
      if end_of(body, count - 1) < start < end_of(body, count)
          and read_glyphs(join_paragraphs(body)[start..end_of(body, count)]).size == 0 {
        result.citation.size >= end_of(body, count)
      }
    }
  }

  // It has nothing that's highlighted after the first paragraph that has anything left, which is
  // the replacement's if there is one.
  claim every index, paragraph in body {
    if has_remaining_ink(paragraph) {
      every at in end_of(body, index + 1)..result.citation.size { not is_read(result.citation[at]) }
    }
  }

  // All that it has after that paragraph is a second line, which is unread and in brackets.
  claim every index, paragraph in body {
    if has_remaining_ink(paragraph) {
      (result.second_line_at else result.citation.size) <= end_of(body, index + 1)
    }
  }

  claim if result.second_line_at is some(at) {
    at < result.citation.size and is_second_line(result.citation[at + 1..])
  }

  // With no replacement, that holds of the very first paragraph, even a wholly removed one.
  claim if body.first() is some(first) and replacement_start(join_paragraphs(body)) is none {
    (result.second_line_at else result.citation.size) <= first.glyphs.size
  }

  text = join_paragraphs(body)
  first_size = first_part_size(body, text)
  second_size = if first_size > 0 {
    second_line_size(rest_of_paragraph(body, first_size + 1))
  } else {
    none
  }

  size = if second_size is some(more) { first_size + 1 + more } else { first_size }
  second_line_at = second_size.map(_ => first_size)
  passage = if 0 < size < text.size { text[size + 1..] } else { text[size..] }  // Drops the '\n'.
  SplitBody { citation: text[..size], second_line_at, passage }
}

// Returns the size of the citation without any second line. It includes any lines that it replaces.
fn first_part_size(body: [Paragraph], text: [Glyph]) -> Size {
  proved require text == text_of(body)
  claim result == 0 or is_line_end(text, result)
  claim if body.first() is some(first) {
    read_glyphs(first.glyphs).size > 0 or result >= first.glyphs.size
  }

  claim every index, paragraph in body {
    if has_remaining_ink(paragraph) { result <= end_of(body, index + 1) }
  }

  claim if body.first() is some(first) and replacement_start(text) is none {
    result <= first.glyphs.size
  }

  claim if replacement_start(text) is some(start) {
    every count in 1..=body.size {
      if end_of(body, count - 1) < start < end_of(body, count)
          and read_glyphs(text[start..end_of(body, count)]).size == 0 {
        result == end_of(body, count)
      }
    }
  }

  proof lines_of_first(body, min(body.size, 1))
  prove every index in 0..body.size { end_of(body, 1) <= end_of(body, index + 1) }

  if replacement_start(text) is some(start) {
    prove every index, paragraph in body {
      if has_remaining_ink(paragraph) { start < end_of(body, index + 1) }
    } by {
      starts_before_end(body, index, start)
    }

    size = citation_size(rest_of_paragraph(body, start), text.size - start)
    if size > 0 { return start + size }
  }

  if body.first() is some(first) { citation_size(first.glyphs, text.size) } else { 0 }
}

// If the first lines have nothing left, and the next opens with names and a year, returns its
// start.
fn replacement_start(text: [Glyph]) -> Size? {
  claim if result is some(start) {
    start < text.size and every at in 0..start { not text[at].is_remaining_ink() }
  }

  first_ink = try text.find_where(glyph => glyph.is_remaining_ink())
  start = 1 + try text[..first_ink].find_last_where(glyph => glyph.char == '\n')
  if year_end(without_removed(first_line(text[start..]))) is none { none } else { start }
}

spec fn has_remaining_ink(paragraph: Paragraph) -> Bool {
  any glyph in paragraph.glyphs { glyph.is_remaining_ink() }
}

// A stretch with nothing left, at the start of the text, stops short of any paragraph that has
// some.
proof fn starts_before_end(body: [Paragraph], index: Int, start: Int) {
  require 0 <= index < body.size and 0 <= start <= text_of(body).size
  require every at in 0..start { not text_of(body)[at].is_remaining_ink() }
  claim if has_remaining_ink(body[index]) { start < end_of(body, index + 1) }

  lines_of_first(body, index + 1)
}

// Returns how much of a card's first paragraph is its citation: all, the first line, or none.
fn citation_size(paragraph: [Glyph], card_size: Size) -> Size {
  claim result == 0
    or result == paragraph.size
    or (result < paragraph.size and paragraph[result].char == '\n')
  claim if read_glyphs(paragraph).size == 0 { result == paragraph.size }

  if is_marked_like_citation(paragraph) { return paragraph.size }

  line = first_line(paragraph)
  is_citation = is_marked_like_citation(line) or (line.size < card_size and has_early_date(line))
  if is_citation { line.size } else { 0 }
}

fn first_line(text: [Glyph]) -> [Glyph] {
  text[..text.find_where(glyph => glyph.char == '\n') else text.size]
}

// A card may lack its citation, and a passage usually has more highlighted than an author and date.
pub fn is_marked_like_citation(text: [Glyph]) -> Bool {
  not has_spoken(text) or is_author_and_date(spoken_text(text))
}

// Says whether text is just names and a date, as "Smith et al. 19" is.
fn is_author_and_date(text: Str) -> Bool {
  has_digit(text) and text.words().all(word => {
    word is "and" | "et" | "al" | "al." | "al.," | "de" | "van" | "von" | "in"
      or not is_lower_case(word)
  })
}

pub fn has_digit(text: Str) -> Bool { text.bytes.any(byte => byte.is_digit()) }

pub fn is_lower_case(word: Str) -> Bool {
  word.char_list().first_items(1).any(char => unicode.is_lower(char))
}

const max_words_to_date = 10

fn has_early_date(line: [Glyph]) -> Bool {
  spoken_words(full_text(line)).first_items(max_words_to_date).any(word => has_digit(word))
}

// Returns how much of the paragraph after a citation belongs to it: all, the first line, or none.
fn second_line_size(paragraph: [Glyph]) -> Size? {
  claim if result is some(size) {
    (size == paragraph.size or (size < paragraph.size and paragraph[size].char == '\n'))
      and read_glyphs(paragraph[..size]).size == 0
      and is_second_line(paragraph[..size])
  }

  if is_second_line(paragraph) { return paragraph.size }

  line = first_line(paragraph)
  if is_second_line(line) { line.size } else { none }
}

// Removed words needn't count, but a negation among them may belong to the passage's first
// sentence.
fn is_second_line(text: [Glyph]) -> Bool {
  not has_spoken(text)
    and (is_bracketed(text) or (is_bracketed(without_removed(text)) and not removes_negation(text)))
}

// Says whether text opens with a bracket, and has at most one word after that closes.
fn is_bracketed(text: [Glyph]) -> Bool {
  opening = text.first()?.char else return false
  closing = closing_bracket(opening) else return false
  var depth = 0
  for at, glyph in text {
    if glyph.char == opening { depth += 1 }
    if glyph.char == closing { depth -= 1 }
    if depth == 0 { return spoken_words(full_text(text[at + 1..])).size <= 1 }
  }

  false
}

table closing_bracket(opening: Char) -> Char? {
  '('  => ')'
  '['  => ']'
  else => none
}
