// Removed text, which is hidden, deleted or struck, can keep the checks from seeing a word. Each
// view of a text treats it in another way.
import ./glyphs { Glyph }
import ./mapped_text { MappedText }

pub type View =
  | written    // "<s>soon</s>never" is "soonnever".
  | remaining  // "nev<s>a</s>er" is "never".
  | spaced     // "will<s> soon</s>never" is "will never".
  | apart      // "<s>might</s>will" is "might will".

pub spec fn remaining_positions(text: [Glyph]) -> [Int] {
  claim result.size == text.filter(glyph => not glyph.is_removed).size
  claim if every glyph in text { not glyph.is_removed } { result == range_list(0, text.size) }

  last = text.last() else return []
  earlier = remaining_positions(text[..text.size - 1])
  if last.is_removed { earlier } else { earlier + [text.size - 1] }
}

pub spec fn is_remainder_of(mapped: MappedText, text: [Glyph]) -> Bool {
  mapped.glyphs == text.filter(glyph => not glyph.is_removed)
    and mapped.positions == remaining_positions(text)
}

fn View.keeps(self, glyph: Glyph) -> Bool {
  match self {
    :written | :apart => true
    :remaining => not glyph.is_removed
    :spaced => not (glyph.detail == :added_space or (glyph.is_removed and glyph.is_in_word()))
  }
}

fn keeping(text: [Glyph], view: View) -> MappedText {
  claim if view == :remaining { is_remainder_of(result, text) }

  var kept = MappedText {}
  for at, glyph in text {
    if view.keeps(glyph) { kept.push(glyph, at) }
  }

  kept
}

fn with_removed_apart(text: [Glyph]) -> MappedText {
  var apart = MappedText {}
  for at, glyph in text {
    if text.get(at - 1) is some(last)
        and last.is_removed != glyph.is_removed
        and last.is_in_word()
        and glyph.is_in_word() {
      apart.push(Glyph { char: ' ', is_highlighted: false }, at)
    }

    apart.push(glyph, at)
  }

  apart
}

pub fn View.applied_to(self, text: [Glyph]) -> MappedText {
  claim if self == :remaining { is_remainder_of(result, text) }

  if self == :apart { with_removed_apart(text) } else { keeping(text, self) }
}
