// Finds the headings that say who reads the cards below them.
import ./document { Paragraph }
import ./glyphs { full_text }

// The speeches of policy and Lincoln-Douglas debate.
const speeches = ["1AC", "1NC", "2AC", "2NC", "1NR", "1AR", "2NR", "2AR"]

// A smaller heading, such as "1NC #3", often names the speech that's being answered.
const smallest_speech_level = 2

// A file uses one of these throughout.
pub type Convention = names | speeches(level: Int) | no_speakers

// Reads a heading such as "Speaker: Ana".
pub fn named_speaker(paragraph: Paragraph) -> Text? {
  if paragraph.heading_level is none { return none }

  text = full_text(paragraph.glyphs)
  (label, some(name)) = text.cut(':') else return none
  if not label.trim().equals_no_case_ascii("speaker") or name.is_blank() { return none }
  name.trim()
}

// Reads a heading such as "1AC: Warming".
fn speech(paragraph: Paragraph) -> Text? {
  text = full_text(paragraph.glyphs).upper_ascii()
  name = try speeches.first_where(each => text.starts_with(each))
  if text.get(name.size) is some(next) and next.is_letter() { none } else { "{name}" }
}

pub fn Convention.used_in(paragraphs: [Paragraph]) -> Convention {
  if paragraphs.any(paragraph => named_speaker(paragraph) is not none) { return :names }

  for level in 1..=smallest_speech_level {
    if paragraphs.any(each => each.heading_level == level and speech(each) is not none) {
      return :speeches(level)
    }
  }

  :no_speakers
}

pub fn Convention.speaker_in(self, heading: Paragraph) -> Text? {
  match self {
    :names => named_speaker(heading)
    :speeches(level) => if heading.heading_level == level { speech(heading) } else { none }
    :no_speakers => none
  }
}
