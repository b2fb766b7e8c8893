// The look of <span id=x class="a b"> inside <div class=card><p>.
fn span_look(sheet: Str, style: Str = "") -> Look {
  styles = Styles([sheet])
  ancestors = [Tag { name: "div", classes: ["card"] }, Tag { name: "p" }]
  styles.look_of(Tag { name: "span", id: "x", classes: ["a", "b"], style }, ancestors)
}

fn span_background(sheet: Str, style: Str = "") -> Background { span_look(sheet, style).background }

test "any visible color is a highlight" {
  style = each(
    "background:yellow;mso-highlight:yellow",
    "BACKGROUND-COLOR: #0F0",
    "color:red; background: url(a;b.png) rgb(0, 255, 255) repeat",
    "background:white;mso-highlight:silver",
    "background:yellow;mso-highlight:none",
  )

  expect span_background("", style) == :highlight
}

expect span_background("", each("background:white", "background:#f8f9fa")) == :paper
expect span_background("", each("", "color:yellow", "background:rgba(9,9,9,0)")) == :clear

expect span_background(`.a{background:red}`, each("background:none", "background:transparent"))
  == :clear

test "a color is nearly white if red, green and blue are all at least E8" {
  expect span_background("", "background:#e8e8e8") == :paper
  expect span_background("", "background:#{each("e7ffff", "ffe7ff", "ffffe7")}") == :highlight
}

test "a selector matches by name, class, id and ancestors" {
  selector = each("SPAN", ".a", "span.b.a", "#x", "*", "i, .b", ".card .a", "div p span")
  expect span_background(selector + `{background:red}`) == :highlight
}

test "other selectors don't match" {
  selector = each("p", ".A", "p.a", ".a.c", "#y", "p div span", ".a .b", "")
  expect span_background(selector + `{background:red}`) == :clear
}

test "the strongest declaration wins" {
  expect span_background(`.a{background:red} .b{background:white}`) == :paper
  expect span_background(`span.a{background:red} .b{background:white}`) == :highlight
  expect span_background(`#x{background:red} span.a.b{background:white}`) == :highlight
  expect span_background(`#x{background:red}`, "background:white") == :paper
  expect span_background(`.a{background:red !important}`, "background:white") == :highlight
}

test "rules are found among comments, strings and at-rules" {
  before = each(
    `<!-- /* Font Definitions */ @font-face {font-family:"a}"}`,
    `@import url('fonts?a;b');`,
    `li:before{content:"{"}`,
    `@media print { .a { color: red } }`,
  )

  expect span_background(before + ` .a{background:red} -->`) == :highlight
}

expect span_look(`.a{display:none}`).is_hidden
expect not span_look(`.a{display:none}`, "display:inline").is_hidden

test "CSS that could highlight text but isn't applied is remembered" {
  styles = Styles([
    `p > b{background:red} a:hover{color:red}`,
    `.a{background:var(--read)} @media print{.a{background:red}}`,
  ])

  expect styles.unsupported.keys() == ["p > b", "background: var(--read)", "@media print"]
}

test "damaged CSS never panics" (pieces: List<u8>) {
  fragments = [`{`, `}`, `"`, `\`, "(", ";", ",", ".", "#", "é", " ", "@", "/*", "background:red"]
  css = pieces.map(piece => fragments[Int(piece) % fragments.size]).join("")
  _ = span_look(css, css)
}

test "a misspelled color doesn't clear a highlight, and a faint tint isn't one" {
  expect span_background(`.a{background:yellow}`, "background:yelow") == :highlight
  expect span_background("", "background:rgba(0,0,0,0.02)") == :clear
}

// A value with no `background` can't be worked out.
table Paint  | css: Str                                      | background: Background? {
  yellow     | "background:yellow"                           | :highlight
  tinted     | "background:rgba(255,255,0,0.3)"              | :highlight
  white      | "background-color:#fff"                       | :paper
  veil       | "background:rgba(255,255,255,0.9)"            | :paper
  faint      | "background:rgba(0,0,0,0.05)"                 | :clear
  faint_veil | "background:rgba(255,255,255,0.05)"           | :clear
  reset      | "background-color:initial"                    | :clear
  pasted     | "background:none 0% 0px / auto repeat scroll" | :clear
  pictures   | "background:url(a.png) top left, url(b.png)"  | :clear
  misspelled | "background:yelow"                            | none
  bad_digits | "background-color:#ffff0"                     | none
  no_hash    | "background:00ff00"                           | none
  no_color   | "background-color:none"                       | none
  empty      | "background:"                                 | none
  current    | "background:currentcolor"                     | none
}

test "the last background that can be worked out decides, and any other gets a warning" (
  paints: List<Paint>,
) {
  style = paints.map(paint => paint.css).join(";")
  expect span_background("", style)
    == (paints.filter_map(paint => paint.background).last() else :clear)
  expect Styles([], Set.of([style])).unsupported.size
    == Set.of(paints.filter(paint => paint.background is none).map(paint => paint.name)).size
}
