// Text that was made from another, so that what's found in it can be traced back.
import ./glyphs { Glyph }

// `positions` says where each character came from. One that was added has a neighbor's.
pub data MappedText { glyphs: List<Glyph> = [], positions: List<Size> = [] }

pub fn MappedText.push(edit self, glyph: Glyph, at: Size) {
  @glyphs.push(glyph)
  @positions.push(at)
}

// Returns where some of the characters came from, each once.
pub fn MappedText.sources(self, positions: [Size]) -> List<Size> {
  var sources = positions.map(at => @positions[at])
  sources.dedup()
  sources
}
