// Works out from its tag and the file's CSS whether an element is highlighted, hidden, struck or
// raised.
import colors
import html/css_syntax
import ./html_reader { Tag }

// Paper covers a highlight that's behind it, while a clear background lets it show through.
pub type Background = highlight | paper | clear

// Nothing inside a hidden element is shown, but a visible one shows inside an invisible one.
pub type Visibility = visible | invisible | inherited

pub data Look {
  background: Background,
  is_hidden: Bool,  // It has the `hidden` attribute, or `display: none`.
  visibility: Visibility,
  is_deleted: Bool = false,  // It's a `<del>`, or is struck through.
  is_raised: Bool = false,
}

type Effect =
  | background(Background)
  | hidden(Bool)
  | visibility(Visibility)
  | struck(Bool)
  | raised(Bool)

type Declaration { effect: Effect, is_important: Bool }

// One part of a selector, such as `span.read`.
type Compound { name: Text?, ids: List<Text>, classes: List<Text> }

// `div.card span.read` has one ancestor.
type Selector { ancestors: List<Compound>, subject: Compound }
type Rule { selector: Selector, declarations: List<Declaration> }

pub type Styles {
  rules: List<Rule> = [],                       // The weakest comes first.
  pub readonly unsupported: Set<Text> = Set(),  // CSS that may matter, but isn't applied.
}

// Text that's pasted from the web often brings an off-white background with it.
const min_paper_channel = 0xe8

const selector_marks = ascii_set(".#")

// A color is judged by how it looks on white. A pale one covers what's behind it if it's half
// opaque.
fn background_of(color: colors.Color) -> Background {
  darkest = Int(min(color.red(), min(color.green(), color.blue())))
  on_white = 255 - (255 - darkest) * Int(color.alpha()) / 255
  if on_white < min_paper_channel { return :highlight }
  if color.alpha() >= 128 { :paper } else { :clear }
}

const reset_words = "inherit initial unset"

// What `background` may have besides a color or a picture. The units come without their numbers.
const layout_words = """
  none auto repeat repeat-x repeat-y no-repeat round space scroll fixed local top bottom left right
  center cover contain border-box padding-box content-box % px pt em rem
  """

const number_marks = ascii_set("0123456789.-/,")

// Says whether a value with no color in it is valid, and so takes away the element's color.
fn clears_color(property: Str, value: Str) -> Bool {
  if reset_words.words().has(value) { return true }

  property == "background" and value != "" and css_syntax.split_at_spaces(value).all(part => {
    word = part.trim_chars(number_marks)
    word == "" or word.starts_with("url(") or layout_words.words().has(word)
  })
}

table visibility_of(value: Str) -> Visibility {
  "hidden" or "collapse" => :invisible
  "visible" or "initial" => :visible
  else                   => :inherited
}

fn parse_effect(property: Str, value: Str, edit unsupported: Set<Text>) -> Effect? {
  if property == "display" { return :hidden(value == "none") }
  if property == "visibility" { return :visibility(visibility_of(value)) }
  if property == "vertical-align" { return :raised(value == "super") }
  if property is "text-decoration" | "text-decoration-line" {
    return :struck(value.words().has("line-through"))
  }

  if property == "background-image" and value.contains("gradient(") {
    unsupported.add("{property}: {value}")
  }

  if not ["background", "background-color", "mso-highlight"].has(property) { return none }

  parts = css_syntax.split_at_spaces(value)
  if parts.filter_map(part => colors.parse(part)).first() is some(color) {
    return :background(background_of(color))
  }

  // Word's `mso-highlight: none` says nothing about the shading that's behind the text.
  if property == "mso-highlight" { return none }
  if clears_color(property, value) { return :background(:clear) }

  unsupported.add("{property}: {value}")
  none
}

fn parse_declarations(css: Str, edit unsupported: Set<Text>) -> List<Declaration> {
  var declarations = List<Declaration>()
  lowered = css_syntax.strip_comments(css).lower_ascii()
  for declaration in css_syntax.split_outside(lowered, ";") {
    (property, some(rest)) = declaration.cut(':') else continue
    (value, priority) = css_syntax.cut_outside(rest, "!")
    effect = parse_effect(property.trim(), value.trim(), edit unsupported) else continue
    declarations.push(Declaration { effect, is_important: priority is not none })
  }

  declarations
}

fn parse_compound(css: Str) -> Compound? {
  var compound = Compound { name: none, ids: [], classes: [] }, at = 0
  for index, name in css.split_in(selector_marks) {
    if index == 0 {
      if name != "" and name != "*" { compound.name = name.lower_ascii() }
    } else if css[at - 1] == '#' {
      compound.ids.push(name)
    } else {
      compound.classes.push(name)
    }

    if name != "*" and not name.bytes.all(byte => css_syntax.is_ident_byte(byte)) { return none }
    at += name.size + 1
  }

  compound
}

// Returns none unless the selector has only names, classes and ids.
fn parse_selector(css: Str) -> Selector? {
  var ancestors = List<Compound>()
  for part in css.words() { ancestors.push(try parse_compound(part)) }
  subject = try ancestors.pop()
  Selector { ancestors, subject }
}

fn Selector.specificity(self) -> (Int, Int, Int) {
  parts = @ancestors + [@subject]
  (
    parts.sum(part => part.ids.size),
    parts.sum(part => part.classes.size),
    parts.count(part => part.name is not none),
  )
}

// Says whether CSS that isn't applied might have highlighted, hidden, struck or raised anything.
fn may_change_reading(css: Str) -> Bool {
  packed = css.lower_ascii().words().list().join("")
  ["background", "mso-highlight", "display:none", "visibility:", "vertical-align:super"].any(
    sign => packed.contains(sign)
  )
    // That's Word's own property.
    or packed.count("line-through") > packed.count("text-line-through")
}

// Google Docs begins its style sheet with an import that only has fonts.
fn Styles.note_imports(edit self, statements: [Str]) {
  for statement in statements {
    if statement.lower_ascii().starts_with("@import") and not statement.contains("/fonts/css") {
      @unsupported.add(statement)
    }
  }
}

fn Styles.add_rule(edit self, selectors: Str, body: Str) {
  is_at_rule = selectors.starts_with("@")
  has_nested_rule = css_syntax.cut_outside(body, "\{").1 is not none
  if (is_at_rule or has_nested_rule) and may_change_reading(body) { @unsupported.add(selectors) }
  if is_at_rule { return }

  declarations = parse_declarations(body, edit @unsupported)
  if declarations.is_empty() { return }

  for css in css_syntax.split_outside(selectors, ",") {
    if parse_selector(css) is some(selector) {
      @rules.push(Rule { selector, declarations })
    } else if may_change_reading(body) {
      @unsupported.add(css)
    }
  }
}

// Returns the block that `css` is inside of, and what follows its closing brace.
fn cut_block(css: Str) -> (Str, Str) {
  var depth = 1, at = 0
  while at < css.size {
    if css[at] == '{' { depth += 1 }
    if css[at] == '}' { depth -= 1 }
    if depth == 0 { return (css[..at], css[at + 1..]) }
    at = if css[at] is '"' | '\'' { css_syntax.skip_token(css, at) } else { at + 1 }
  }

  (css, "")
}

// `inline_styles` are the file's style attributes, which are only checked for unsupported CSS here.
pub fn Styles.new(sheets: [Text], inline_styles: Set<Text> = Set()) -> Styles {
  var styles = Styles {}
  for sheet in sheets {
    // Word wraps its style sheet in an HTML comment.
    css = css_syntax.strip_comments(sheet).replace("<!--", " ").replace("-->", " ")
    var rest: Str = css
    while css_syntax.cut_outside(rest, "\{") is (prelude, some(inside)) {
      (body, after) = cut_block(inside)

      // Statements such as @import may come before the selectors.
      statements = css_syntax.split_outside(prelude, ";")
      styles.note_imports(statements)
      if statements.last() is some(selectors) { styles.add_rule(selectors, body) }

      rest = after
    }

    styles.note_imports(css_syntax.split_outside(rest, ";"))
    if rest.has('{') and may_change_reading(rest) {
      styles.unsupported.add("rules that are inside brackets or quotes")
    }
  }

  for style in inline_styles { _ = parse_declarations(style, edit styles.unsupported) }

  styles.rules.sort_by(rule => rule.selector.specificity())
  styles
}

fn Compound.matches(self, tag: Tag) -> Bool {
  if @name is some(name) and name != tag.name { return false }
  @ids.all(id => id == tag.id) and @classes.all(class => tag.classes.has(class))
}

fn Selector.matches(self, tag: Tag, ancestors: [Tag]) -> Bool {
  if not @subject.matches(tag) { return false }

  var rest = ancestors
  for part in @ancestors {
    at = rest.find_where(ancestor => part.matches(ancestor)) else return false
    rest = rest[at + 1..]
  }

  true
}

// Returns the element's own look, before it inherits anything. The outermost ancestor comes first.
pub fn Styles.look_of(self, tag: Tag, ancestors: [Tag]) -> Look {
  var declarations = List<Declaration>()
  for rule in @rules {
    if rule.selector.matches(tag, ancestors) { declarations.extend(rule.declarations) }
  }

  var already_noted = Set<Text>()
  declarations.append(parse_declarations(tag.style, edit already_noted))
  declarations.sort_by(declaration => declaration.is_important)

  var look = Look {
    background: if tag.name == "mark" { :highlight } else { :clear },
    is_hidden: tag.is_hidden,
    visibility: :inherited,
    is_deleted: tag.name is "s" | "strike",
  }

  for declaration in declarations {
    match declaration.effect {
      :background(background) => look.background = background
      :hidden(is_hidden) => look.is_hidden = is_hidden
      :visibility(visibility) => look.visibility = visibility
      :struck(is_struck) => look.is_deleted = is_struck
      :raised(is_raised) => look.is_raised = is_raised
    }
  }

  if tag.name == "sup" { look.is_raised = true }  // Many style sheets raise it in another way.
  if tag.name == "del" { look.is_deleted = true }
  look
}
