import server/scenarios { CommandResult, run_command, write_file }
import ./main { with_tool }
import ./notation { filled, starred }

fn highlighting(text: [Glyph]) -> List<(Char, Bool)> {
  text.map(glyph => (glyph.char, glyph.is_highlighted))
}

fn reads_as(html: Str, expected: [Str]) -> Bool {
  parse(html).paragraphs.map(paragraph => highlighting(paragraph.glyphs))
    == expected.map(text => highlighting(starred(text)))
}

test "a highlight lasts through the tags inside it" {
  expect reads_as("a <mark>b <b>c <mark>d</mark></b> e</mark> f", ["a *b c d e* f"])
  expect reads_as("<mark>a <i style='background:transparent'>b</i></mark>", ["*a b*"])
}

test "the innermost background decides" {
  expect reads_as("<mark>a <i style='background:#fff'>b <mark>c</mark> d</i> e</mark>", [
    "*a* b *c* d *e*",
  ])

  expect reads_as("<mark style='background:none'>a</mark>", ["a"])
}

test "a style sheet applies wherever it is in the file" {
  expect reads_as(`<p>a <span class=c1>b</span></p><style>p .c1{background:#ff0}</style>`, [
    "a *b*",
  ])
}

test "a paragraph can be highlighted, but the page's color isn't a highlight" {
  expect reads_as("<body style='background:tan'>a<p style='background:lime'>b", ["a", "*b*"])
}

test "a container's color isn't a highlight, and it parts the text around it" {
  name = each("div", "ul", "ol", "li", "table", "tr", "td", "th", "section", "blockquote")
  expect reads_as("a<{name} style='background:tan'>b</{name}>c", ["a", "b", "c"])
}

test "an element that can't hold text never highlights or hides what follows it" {
  name = each("img", "meta", "link", "input", "col", "wbr")
  expect reads_as("<{name} style='background:red'>a <{name} hidden><mark>b</mark>", ["a *b*"])
}

test "hidden and deleted text is never read" {
  expect reads_as("<mark>a <del>b</del> <i hidden><mark>c</mark></i> d</mark>", ["*a* b c *d*"])
}

test "tags that are unclosed, stray or crossed don't spread a highlight" {
  expect reads_as("<p><mark>a</p>b", ["*a*", "b"])
  expect reads_as("<p><mark>a<p>b<li><mark>c<li>d", ["*a*", "b", "*c*", "d"])
  expect reads_as("<mark>a</span> <b>b</mark> c</b>", ["*a b* c"])
  expect reads_as("<img style='background:red'>a", ["a"])
}

test "a highlight ends with its cell, row or list item, even if the end tag is left out" {
  html = each(
    "<table><tr><td><mark>a<tr><td>b",
    "<table><tr><th><mark>a<td>b",
    "<table><thead><tr><th><mark><p>a<tbody><tr><td>b",
    "<ul><li><mark><p>a<li>b",
    "<dl><dt><mark>a<dd>b",
  )

  expect reads_as(html, ["*a*", "b"])
}

test "a highlight lasts through a list or a table that's inside it" {
  inner = each("<ul><li>b<li>c</ul>", "<table><tr><td>b<tr><td>c</table>")
  outer = each("<ul><li>", "<table><tr><td>")
  expect reads_as("{outer}<mark>a{inner}d", ["*a*", "*b*", "*c*", "*d*"])
}

test "a heading's highlight ends at any heading's end tag, or at the next heading" {
  expect reads_as("<h4><mark>a</h3>b", ["*a*", "b"])
  expect reads_as("<h4 style='background:red'>a<h4>b</h4>c", ["*a*", "b", "c"])
}

test "spaces collapse, and invisible characters are dropped" {
  expect reads_as("<p> a \n&nbsp;b <br> c<br></p><p>&nbsp;</p>", ["a b\nc"])
  expect reads_as("a</br>b", ["a\nb"])
  expect reads_as("n&shy;o\x1bt\u{202e}&#x200b;now", ["not now"])
}

test "a heading keeps its level, and an empty one is dropped" {
  paragraphs = parse("<h1>a</h1><h3> </h3>b<h4><div>c</div></h4><h2>d<p>e").paragraphs
  expect paragraphs.map(paragraph => paragraph.heading_level) == [1, none, 4, 2, none]
}

test "each size of heading has its level" {
  level = each(1..=6)
  expect parse("<h{level}>a").paragraphs.map(paragraph => paragraph.heading_level) == [level]
}

test "styles that aren't applied are listed" {
  expect parse("<span style='background:var(--a)'>").unsupported_styles == ["background: var(--a)"]
  expect parse("<link rel=stylesheet href=a.css><i style='background:var(--a)'>").unsupported_styles
    == ["linked style sheet a.css", "background: var(--a)"]
}

// `paints` says whether the tag turns highlighting on or off, or leaves it alone.
table Wrapper | name: Str | attributes: Str              | paints: Bool? {
  mark        | "mark"    | ""                           | true
  word        | "span"    | "style='mso-highlight:aqua'" | true
  by_class    | "span"    | "class=read"                 | true
  white       | "span"    | "style='background:white'"   | false
  white_mark  | "mark"    | "class=unread"               | false
  clear       | "span"    | "style='background:none'"    | none
  bold        | "b"       | ""                           | none
}

type Step = open(Wrapper) | close | write

test "a letter is highlighted if the nearest tag that paints says so" (steps: List<Step>) {
  var html = `<style>.read{background:#0f0}.unread{background:#fff}</style>`
  var open = List<Wrapper>(), expected = List<Bool>()
  for step in steps {
    match step {
      :open(wrapper) => {
        html.add("<{wrapper.name} {wrapper.attributes}>")
        open.push(wrapper)
      }
      :close => if open.pop() is some(wrapper) { html.add("</{wrapper.name}>") }
      :write => {
        html.add("x")
        expected.push(open.filter_map(wrapper => wrapper.paints).last() == true)
      }
    }
  }

  all_glyphs = parse(html).paragraphs.flat_map(paragraph => paragraph.glyphs)
  expect all_glyphs.map(glyph => glyph.is_highlighted) == expected
}

table Change | html: Str                              | reading: Str {
  kept       | "word"                                 | "*word*"
  deleted    | "<del>not</del>"                       | "not"
  inserted   | "<ins>soon</ins>"                      | "*soon*"
  replaced   | "<del>not</del><ins>soon</ins>"        | "not *soon*"
  by_word    | "<span><del><b>can't</b></del></span><span><ins>can</ins></span>" | "can't *can*"
  struck     | "<s>not</s><ins>soon</ins>"            | "not *soon*"
  by_style   | "<i style='text-decoration:line-through'><b>no</b><ins>t</ins></i><ins>so</ins>" | "not *so*"
  respelled  | "gr<del>a</del><ins>e</ins>y"          | "*gr*a*ey*"
  lengthened | "work<ins>s</ins>"                     | "*works*"
  shortened  | "<del>un</del>safe"                    | "un*safe*"
  twice      | "<del>a</del><ins>b</ins><ins>c</ins>" | "a *bc*"
}

test "a replaced word stays apart from its replacement, and no word that's read is split" (
  changes: List<Change>,
) {
  html = changes.map(change => " {change.html}").join("")
  expect reads_as("<mark>It{html}", ["*It*" + changes.map(change => " {change.reading}").join("")])
}

expect reads_as("Smi<ins>th</ins> <del>x</del> 1<ins>9</ins>", ["Smith x 19"])

test "invisible text isn't read, and no style brings back deleted text" {
  expect reads_as("<mark>a <i style='visibility:hidden'>not</i> b", ["*a* not *b*"])
  expect reads_as("<mark>a <del style='display:inline'>not</del> b", ["*a* not *b*"])
}

// Nothing inside an element that `removes` is shown. Otherwise the innermost `shows` decides.
table Cover | start_tag: Str                                     | removes: Bool                | shows: Bool? {
  plain     | "<i style='display:inline'>"                       | false                        | none
  attribute | "<i hidden>"                                       | true                         | none
  no_box    | "<i style='display:none;visibility:visible'>"      | true                         | true
  deleted   | "<del style='display:inline'>"                     | true                         | none
  invisible | "<i style='visibility:hidden;display:inline'>"     | false                        | false
  collapsed | "<i style='visibility:collapse'>"                  | false                        | false
  visible   | "<i style='visibility:visible'>"                   | false                        | true
  inherited | "<i style='visibility:hidden;visibility:inherit'>" | false                        | none
  struck    | "<s style='display:inline'>"                       | true                         | none
  old_tag   | "<strike>"                                         | true                         | none
  shorthand | "<i style='text-decoration:underline LINE-THROUGH red'>" | true                   | none
  longhand  | "<i style='text-decoration:none;text-decoration-line:line-through'>" | true       | none
  insisted  | "<i style='text-decoration:line-through!important;text-decoration:none'>" | true  | none
  dotted    | "<i style='text-decoration:line-through;text-decoration-style:dotted'>" | true    | none
  no_line   | "<i style='text-decoration:none'>"                 | false                        | none
  replaced  | "<i style='text-decoration-line:line-through;text-decoration:underline'>" | false | none
  unstruck  | "<s style='text-decoration:none'>"                 | false                        | none
}

test "highlighted text is read just if it's shown, and isn't crossed out" (covers: List<Cover>) {
  html = "<mark>" + covers.map(cover => cover.start_tag).join("") + "a"
  is_shown = not covers.any(cover => cover.removes)
    and covers.filter_map(cover => cover.shows).last() != false
  expect reads_as(html, [if is_shown { "*a*" } else { "a" }])
}

test "an imported sheet gets a warning, and a sheet for printing isn't applied" {
  expect parse(`<style>@import "a.css";</style>`).unsupported_styles == [`@import "a.css"`]
  expect reads_as(`<style media=print>b{background:red}</style><b>a`, ["a"])
}

// The blank is for a declaration.
table Placing | html: Str                                        | is_applied: Bool {
  plain       | `<style>mark{___}</style>`                       | true
  for_screen  | `<style media="print, Screen">mark{___}</style>` | true
  for_all     | `<style media=all>mark{___}</style>`             | true
  after_fonts | `<style>@import url(https://a.example/fonts/css?kit=b);mark{___}</style>` | true
  for_print   | `<style media=print>mark{___}</style>`           | false
  for_phones  | `<style media="(max-width:9px)">mark{___}</style>` | false
  at_rule     | `<style>@media screen{mark{___}}</style>`        | false
  child       | `<style>p > mark{___}</style>`                   | false
  nested      | `<style>p{mark{___}}</style>`                    | false
  wrapped     | `<style><![CDATA[ mark{___} ]]></style>`         | false
  imported    | `<style>@import "a.css";b{color:red}</style>`    | false
  linked      | `<link rel=stylesheet href=a.css>`               | false
}

test "CSS that would change what's read is either applied or gets a warning" {
  placing = each(Placing.all)
  declaration =
    each("background:white", "DISPLAY: none", "visibility:hidden", "text-decoration: line-through")
  html = filled(placing.html, declaration) + "<p><mark>a"
  expect reads_as(html, [if placing.is_applied { "a" } else { "*a*" }])
  expect parse(html).unsupported_styles.is_empty() == placing.is_applied
}

expect parse(`<style>p > b{vertical-align: super}</style>`).unsupported_styles == ["p > b"]

test "a gradient gets a warning, but CSS that can't change what's read gets none" {
  expect parse("<i style='background-image:linear-gradient(red,red)'>").unsupported_styles.size == 1
  expect parse(
    `<style>p > b{display:block} @page{margin:0} p{b{color:red}}</style>`
  ).unsupported_styles == []

  // Word's style sheets have such rules.
  expect parse(
    `<style>a:link,span.a{text-decoration:underline} @list l0{text-line-through:none}</style>`
  ).unsupported_styles == []
}

test "CSS that isn't applied gets a warning" with scenarios {
  with_tool(() => {
    outcome = run_command("linked.html")
    expect outcome.exit_code == 0 and outcome.stdout.contains("1. A")
    expect outcome.stderr
      == "cardcheck: linked.html: highlighting may be wrong, since this CSS isn't applied: linked style sheet a.css\n"
  })
}

test "nested highlights are resolved, apart from CSS that gets a warning" with scenarios {
  html = """
    <style>.read\{background:#ff0} .off\{background:#f8f8f8} p > b\{background:lime}</style>
    <div style="background:tan">
    <h4>Bans work</h4>
    <p>Li 24</p>
    <p><b>Today</b> <span class="read">a ban <span class="off">on <mark>diesel</mark> cars</span> <i style="background:transparent">cuts</i> <span hidden>some</span> smog</span> by half.</p>
    </div>
    """

  expected = """
    READING SCRIPT

    == case.html ==

    1. Bans work
       Li 24
       > a ban diesel cuts smog

    """

  with_tool(() => {
    write_file("case.html", html)
    expect run_command("--only script case.html") == CommandResult {
      stdout: expected,
      stderr: "cardcheck: case.html: highlighting may be wrong, since this CSS isn't applied: p > b\n",
    }
  })
}
