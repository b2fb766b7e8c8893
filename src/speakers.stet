// Finds the headings that say who reads the cards below them, and in which speech.
import ./document { Paragraph }
import ./formats { SpeechName }
import ./glyphs { Glyph, full_text, without_removed }

// A smaller heading, such as "1NC #3", often names the speech that's being answered.
const smallest_speech_level = 2

// A file uses one convention throughout. If it names no speaker, each speech stands for one.
pub data Convention { has_names: Bool, speech_level: Int? }

// Reads a heading such as "Speaker: Ana".
pub fn named_speaker(paragraph: Paragraph) -> Text? {
  if paragraph.heading_level is none { return none }

  name_in(without_removed(paragraph.glyphs))
}

// Says whether a heading names a speaker, or would if it weren't wholly hidden or crossed out.
pub fn is_speaker_heading(heading: Paragraph) -> Bool {
  claim if result and named_speaker(heading) is none { without_removed(heading.glyphs).is_empty() }

  named_speaker(heading) is not none
    or (without_removed(heading.glyphs).is_empty() and name_in(heading.glyphs) is not none)
}

fn name_in(heading: [Glyph]) -> Text? {
  text = full_text(heading)
  (label, some(name)) = text.cut(':') else return none
  if not label.trim().equals_no_case_ascii("speaker") or name.is_blank() { return none }
  name.trim()
}

// Reads a heading such as "1AC: Warming".
fn speech(paragraph: Paragraph) -> SpeechName? {
  text = full_text(without_removed(paragraph.glyphs)).upper_ascii()
  name = try SpeechName.all.first_where(each => text.starts_with(each.label))
  if text.get(name.label.size) is some(next) and next.is_letter() { none } else { name }
}

pub fn Convention.used_in(paragraphs: [Paragraph], claim_level: Int) -> Convention {
  has_names = paragraphs.any(paragraph => named_speaker(paragraph) is not none)
  for level in 1..=smallest_speech_level {
    // Where speakers have names, a claim that begins with a speech is still a claim.
    if has_names and level == claim_level { continue }

    if paragraphs.any(each => each.heading_level == level and speech(each) is not none) {
      return Convention { has_names, speech_level: level }
    }
  }

  Convention { has_names, speech_level: none }
}

pub fn Convention.speech_in(self, heading: Paragraph) -> SpeechName? {
  level = try @speech_level
  if heading.heading_level == level { speech(heading) } else { none }
}
