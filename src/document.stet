// Turns an HTML file into paragraphs, and resolves its nested highlighting.
import unicode
import ./glyphs { Glyph }
import ./html_reader { HtmlReader, Tag, Token }
import ./nesting { Nesting, heading_level, is_block, is_heading, is_void }
import ./styles { Styles }

// A paragraph is never empty, and has no space at either end or twice in a row. A <br> is a '\n'.
pub data Paragraph { heading_level: Int?, glyphs: List<Glyph> }

pub data Document {
  paragraphs: List<Paragraph>,
  unsupported_styles: List<Text>,  // Highlighting may be missing because of these.
}

type Reader {
  nesting: Nesting,
  current: Paragraph = Paragraph { heading_level: none, glyphs: [] },
  gap: Char? = none,  // The space or line break that comes before the next character.
  paragraphs: List<Paragraph> = [],
}

fn Reader.end_paragraph(edit self) {
  if @current.glyphs.is_empty() { return }
  @paragraphs.push(replace(edit @current, Paragraph { heading_level: none, glyphs: [] }))
}

fn Reader.start(edit self, tag: Tag) {
  if tag.name == "br" { @gap = '\n' }
  if is_block(tag.name) { @end_paragraph() }
  if heading_level(tag.name) is some(level) { @current.heading_level = level }
  @nesting.start(tag)
}

fn Reader.end(edit self, name: Str) {
  if name == "br" { @gap = '\n' }  // A browser reads </br> as <br>.
  if is_block(name) { @end_paragraph() }
  if is_heading(name) { @current.heading_level = none }
  @nesting.end(name)
}

// Hidden text is kept, unhighlighted, so that hiding a negation counts as skipping it.
fn Reader.add_text(edit self, text: Str) {
  is_highlighted = @nesting.is_highlighted()
  for char in text.chars {
    if char.is_space() or char == '\u{200b}' {
      @gap = @gap else ' '
    } else if not char.is_unsafe_to_print() and not unicode.is_default_ignorable(char) {
      if @gap.take() is some(gap) and not @current.glyphs.is_empty() {
        @current.glyphs.push(Glyph { char: gap, is_highlighted: false })
      }

      @current.glyphs.push(Glyph { char, is_highlighted })
    }
  }
}

fn styles_in(tokens: [Token]) -> Styles {
  var sheets = List<Text>(), inline_styles = Set<Text>()
  for token in tokens {
    if token is :style_sheet(css) { sheets.push(css) }
    if token is :start(tag) and not is_void(tag.name) { inline_styles.add(tag.style) }
  }

  Styles(sheets, inline_styles)
}

fn read_paragraphs(tokens: [Token], styles: Styles) -> List<Paragraph> {
  var reader = Reader { nesting: Nesting(styles) }
  for token in tokens {
    match token {
      :start(tag) => reader.start(tag)
      :end(name) => reader.end(name)
      :text(text) => reader.add_text(text)
      :style_sheet(_) | :linked_sheet(_) => {}
    }
  }

  reader.end_paragraph()
  reader.paragraphs
}

fn from_tokens(tokens: [Token]) -> Document {
  styles = styles_in(tokens)
  links = tokens.filter_map(token => if token is :linked_sheet(address) {
    "linked style sheet {address}"
  } else {
    none
  })

  Document {
    paragraphs: read_paragraphs(tokens, styles),
    unsupported_styles: links + styles.unsupported.keys(),
  }
}

pub fn parse(file: [u8]) -> Document { from_tokens(HtmlReader.tokens(file)) }
