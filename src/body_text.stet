// Joins the paragraphs under a heading into one text, and says where each of them ends in it.
import ./document { Paragraph }
import ./glyphs { Glyph, line_break, read_glyphs }

pub spec fn text_of(body: [Paragraph]) -> [Glyph] {
  last = body.last() else return []
  before = text_of(body[..body.size - 1])
  if before.size == 0 { last.glyphs } else { before + [line_break] + last.glyphs }
}

// Where the first `count` paragraphs end in the joined text.
pub spec fn end_of(body: [Paragraph], count: Int) -> Int {
  require 0 <= count <= body.size

  text_of(body[..count]).size
}

pub spec fn is_line_end(text: [Glyph], at: Int) -> Bool {
  at == text.size or text.get(at)?.char == '\n'
}

pub fn join_paragraphs(body: [Paragraph]) -> List<Glyph> {
  claim result == text_of(body)
  claim read_glyphs(result) == body.flat_map(paragraph => read_glyphs(paragraph.glyphs))
  claim if body.first() is some(first) {
    first.glyphs.is_prefix_of(result)
      and (first.glyphs.size == 0
        or result.size == first.glyphs.size
        or result[first.glyphs.size] == line_break)
  }

  var text = List<Glyph>()
  for paragraph in body {
    if not text.is_empty() { text.push(line_break) }
    text.extend(paragraph.glyphs)
  }

  text
}

// The text of the first paragraphs is some whole lines of the text of all of them.
pub proof fn lines_of_first(body: [Paragraph], count: Int) {
  require 0 <= count <= body.size
  claim text_of(body[..count]).is_prefix_of(text_of(body))
  claim text_of(body[..count]).size == 0 or is_line_end(text_of(body), text_of(body[..count]).size)

  if count < body.size { lines_of_first(body[..body.size - 1], count) }
}

// Returns what's left of the paragraph that has this position of the joined text.
pub fn rest_of_paragraph(body: [Paragraph], at: Size) -> [Glyph] {
  claim if at <= text_of(body).size {
    result.is_prefix_of(text_of(body)[at..]) and is_line_end(text_of(body), at + result.size)
  }

  claim if body.first() is some(first) and at < first.glyphs.size { result == first.glyphs[at..] }
  claim every count in 1..=body.size {
    if at < end_of(body, count) { at + result.size <= end_of(body, count) }
  }

  claim every count in 1..=body.size {
    if end_of(body, count - 1) < at < end_of(body, count) {
      at + result.size == end_of(body, count)
    }
  }

  var start = 0
  for index, paragraph in body {
    invariant start <= at
      and start
        == if text_of(body[..index]).size == 0 { 0 } else { text_of(body[..index]).size + 1 }

    proof lines_of_first(body, index + 1)
    prove every count in 0..=index { end_of(body, count) <= end_of(body, index) }
    prove every count in index + 1..=body.size { end_of(body, index + 1) <= end_of(body, count) }

    end = start + paragraph.glyphs.size
    if end == 0 { continue }
    if at <= end { return paragraph.glyphs[at - start..] }
    start = end + 1
  }

  []
}
