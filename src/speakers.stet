// Finds the headings that say who reads the cards below them, and in which speech.
import ./document { Paragraph }
import ./formats { SpeechName }
import ./glyphs { Glyph, full_text, without_removed }

// A smaller heading, such as "1NC #3", often names the speech that's being answered.
const smallest_speech_level = 2

// A file uses one convention throughout. If it names no speaker, each speech stands for one.
pub data Convention { has_names: Bool, speech_level: Int? }

// Returns text without its raised text in square brackets, which Google Docs leaves for a comment.
fn without_marks(text: [Glyph]) -> List<Glyph> {
  var kept = List<Glyph>(), opening: Size? = none
  for glyph in text {
    kept.push(glyph)
    if glyph.char == '[' {
      opening = kept.size - 1
    } else if glyph.char == ']' {
      start = opening.take() else continue
      if kept[start..].any(each => each.is_raised) { kept.truncate(start) }
    } else if not glyph.is_raised and not glyph.char.is_space() {
      opening = none
    }
  }

  kept
}

// Returns a speaker's heading without its removed text or its comments' marks. The second
// `without_removed` closes up the spaces around a mark.
pub fn remaining_text(heading: Paragraph) -> List<Glyph> {
  claim if without_removed(heading.glyphs).is_empty() { result.is_empty() }

  without_removed(without_marks(without_removed(heading.glyphs)))
}

// Reads a heading such as "Speaker: Ana".
pub fn named_speaker(paragraph: Paragraph) -> Text? {
  if paragraph.heading_level is none { return none }

  name_in(remaining_text(paragraph))
}

// Says whether a heading names a speaker, or would if it weren't wholly hidden or crossed out.
pub fn is_speaker_heading(heading: Paragraph) -> Bool {
  claim if result and named_speaker(heading) is none { remaining_text(heading).is_empty() }

  if not remaining_text(heading).is_empty() { return named_speaker(heading) is not none }

  // A mark may have been removed with the heading, or left behind.
  removed = heading.glyphs.filter(glyph => glyph.is_removed and not glyph.is_raised)
  (name_in(without_marks(heading.glyphs)) else name_in(removed)) is not none
}

fn name_in(heading: [Glyph]) -> Text? {
  text = full_text(heading)
  (label, some(name)) = text.cut(':') else return none
  if not label.trim().equals_no_case_ascii("speaker") or name.is_blank() { return none }
  name.trim()
}

// Reads a heading such as "1AC: Warming".
fn speech(paragraph: Paragraph) -> SpeechName? {
  text = full_text(without_removed(paragraph.glyphs)).upper_ascii()
  name = try SpeechName.all.first_where(each => text.starts_with(each.label))
  if text.get(name.label.size) is some(next) and next.is_letter() { none } else { name }
}

pub fn Convention.used_in(paragraphs: [Paragraph], claim_level: Int) -> Convention {
  has_names = paragraphs.any(paragraph => named_speaker(paragraph) is not none)
  for level in 1..=smallest_speech_level {
    // Where speakers have names, a claim that begins with a speech is still a claim.
    if has_names and level == claim_level { continue }

    if paragraphs.any(each => each.heading_level == level and speech(each) is not none) {
      return Convention { has_names, speech_level: level }
    }
  }

  Convention { has_names, speech_level: none }
}

pub fn Convention.speech_in(self, heading: Paragraph) -> SpeechName? {
  level = try @speech_level
  if heading.heading_level == level { speech(heading) } else { none }
}
