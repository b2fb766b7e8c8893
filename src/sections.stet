// Cuts a document's paragraphs into sections, at the headings of claims, speakers, speeches and
// blocks.
import ./document { Paragraph }
import ./formats { SpeechName }
import ./glyphs { Glyph, full_text, read_glyphs, whole_line, without_removed }
import ./speakers { Convention, is_speaker_heading, named_speaker, remaining_text }

// Debate templates use Heading 4 for a claim, and the larger headings for sections.
const usual_claim_level = 4

fn claim_level(paragraphs: [Paragraph]) -> Int {
  levels = paragraphs.filter_map(paragraph => {
    level = try paragraph.heading_level
    if is_speaker_heading(paragraph) { none } else { level }
  })

  if levels.has(usual_claim_level) {
    usual_claim_level
  } else {
    levels.max() else usual_claim_level
  }
}

// What a file's headings stand for.
pub type Layout { claim_level: Int, convention: Convention }

pub fn Layout.of(paragraphs: [Paragraph]) -> Layout {
  // A heading such as "Speaker: Ana" always names a speaker, and any other Heading 4 is a claim,
  // unless it has nothing left.
  claim every paragraph in paragraphs {
    if named_speaker(paragraph) is some(name) {
      result.heading(paragraph) == :speaker(name)
    } else if paragraph.heading_level == 4 and not is_speaker_heading(paragraph) {
      if without_removed(paragraph.glyphs).is_empty() {
        result.heading(paragraph) == :other
      } else {
        result.heading(paragraph) is some(:card_claim(_))
      }
    }
  }

  level = claim_level(paragraphs)
  Layout { claim_level: level, convention: Convention.used_in(paragraphs, level) }
}

// `other` is a section's title or a claim with nothing left, or stands for the top of the file.
pub type Heading = speaker(Text) | speech(SpeechName, is_speaker: Bool) | card_claim(Text) | other

// A heading that's smaller than a claim is a subtitle in the passage, unless it names a speaker.
fn Layout.heading(self, paragraph: Paragraph) -> Heading? {
  claim (result is not none)
    == (paragraph.heading_level is some(size)
      and (size <= @claim_level
        or named_speaker(paragraph) is not none
        or @convention.speech_in(paragraph) is not none))
  claim if result is some(:speaker(name)) { named_speaker(paragraph) == name }
  claim if result is some(:speech(name, is_speaker)) {
    @convention.speech_in(paragraph) == name and is_speaker == not @convention.has_names
  }

  claim if result is some(:card_claim(text)) {
    paragraph.heading_level == @claim_level
      and text.bytes == whole_line(without_removed(paragraph.glyphs))
  }

  claim if paragraph.heading_level == @claim_level
      and not without_removed(paragraph.glyphs).is_empty() {
    result is some(:card_claim(_) | :speaker(_) | :speech(_, _))
      or (is_speaker_heading(paragraph) and remaining_text(paragraph).is_empty())
  }

  // One with nothing left names no speaker and no speech.
  claim if without_removed(paragraph.glyphs).is_empty() { result is none | some(:other) }

  level = try paragraph.heading_level
  if named_speaker(paragraph) is some(name) { return :speaker(name) }
  if @convention.speech_in(paragraph) is some(name) {
    return :speech(name, is_speaker: not @convention.has_names)
  }

  if level > @claim_level { return none }
  if is_speaker_heading(paragraph) { return :other }

  remaining = without_removed(paragraph.glyphs)
  if level == @claim_level and not remaining.is_empty() {
    :card_claim(full_text(remaining))
  } else {
    :other
  }
}

// A heading, and the paragraphs that come before the next one.
pub data Section { heading: Heading, body: List<Paragraph> }

spec type Part = heading(Heading) | body(Paragraph)

spec fn parts_of_file(paragraphs: [Paragraph], layout: Layout) -> [Part] {
  paragraphs.map(paragraph => if layout.heading(paragraph) is some(heading) {
    Part.heading(heading)
  } else {
    Part.body(paragraph)
  })
}

spec fn parts_of_section(section: Section) -> [Part] {
  [Part.heading(section.heading)] + section.body.map(paragraph => Part.body(paragraph))
}

pub spec fn read_in_section(section: Section) -> [Glyph] {
  section.body.flat_map(paragraph => read_glyphs(paragraph.glyphs))
}

pub spec fn read_outside_headings(paragraphs: [Paragraph], layout: Layout) -> [Glyph] {
  paragraphs.flat_map(paragraph => if layout.heading(paragraph) is none {
    read_glyphs(paragraph.glyphs)
  } else {
    []
  })
}

pub fn split_sections(paragraphs: [Paragraph], layout: Layout) -> List<Section> {
  // The sections are the whole file, in order, cut just before each heading.
  claim result.flat_map(section => parts_of_section(section))
    == [Part.heading(:other)] + parts_of_file(paragraphs, layout)
  claim result.flat_map(section => read_in_section(section))
    == read_outside_headings(paragraphs, layout)

  var sections = List<Section>(), current = Section { heading: :other, body: [] }
  for at, paragraph in paragraphs {
    invariant sections.flat_map(section => parts_of_section(section)) + parts_of_section(current)
      == [Part.heading(:other)] + parts_of_file(paragraphs[..at], layout)
    invariant sections.flat_map(section => read_in_section(section)) + read_in_section(current)
      == read_outside_headings(paragraphs[..at], layout)

    if layout.heading(paragraph) is some(heading) {
      sections.push(replace(edit current, Section { heading, body: [] }))
    } else {
      current.body.push(paragraph)
    }
  }

  sections.push(current)
  sections
}
