// These tests call the real Python, in its sandbox.
import server/scenarios
import ./main { expect_report }

fn text_of(file: [u8]) -> Text {
  var shown = ""
  for token in HtmlReader.tokens(file) {
    if token is :text(text) { shown.add(text) }
  }

  shown
}

test "tags keep the attributes that affect how they look" {
  expect HtmlReader.tokens("<SPAN id=a class='b  c' STYLE='d:e' style=f hidden>x &amp; y</Span>")
    == [
      :start(Tag { name: "span", id: "a", classes: ["b", "c"], style: "d:e", is_hidden: true }),
      :text("x & y"),
      :end("span"),
    ]
}

test "style sheets are kept apart from text" {
  expect HtmlReader.tokens("<style>a > b</style><link rel=Stylesheet href=a.css>")
    == [:style_sheet("a > b"), :linked_sheet("a.css")]
}

test "what a browser doesn't show is left out" {
  expect text_of("<title>a</title>b<script>c</script><!-- d --><template><p>e</p></template>f")
    == "bf"
  expect text_of("<xml><o:Author>a</o:Author></xml>b") == "b"
  expect text_of("<!--[if gte mso 9]><xml>a</xml><![endif]--><![if !supportLists]>b<![endif]>")
    == "b"
}

test "the encodings that Word exports are decoded" {
  expect text_of("don’t") == "don’t"
  expect text_of([0xef, 0xbb, 0xbf, 'a']) == "a"
  expect text_of([0xff, 0xfe, 'a', 0, 0x19, 0x20]) == "a’"
  expect text_of([0xfe, 0xff, 0, 'a', 0x20, 0x19]) == "a’"
  expect text_of(concat(["don", [0x92], "t"])) == "don’t"
  expect text_of(concat(["<meta charset=iso-8859-1>don", [0x92], "t"])) == "don’t"
  expect text_of(concat(["<meta content='text/html; charset=macintosh'>don", [0xd5], "t"]))
    == "don’t"
}

test "a file that can't be read faithfully is refused" {
  expect text_of(concat(["<meta charset=utf-8>", [0x92]])) fails Unreadable { .. }
  expect text_of(concat(["don’t", [0xe9]])) fails Unreadable { .. }
  expect text_of(concat(["<meta charset=runes>", [0x92]])) fails Unreadable { .. }
  expect text_of("PK\x03\x04\0\0") fails Unreadable { .. }
  expect text_of("%PDF-1.7") fails Unreadable { .. }
  expect text_of(`{\rtf1 a}`) fails Unreadable { .. }
  expect text_of("a<script>b<p>c") fails Unreadable { .. }
  expect text_of("<![runes[a]]>") fails glue.LibraryError { .. }
}

test "a file is refused if it ends inside a tag or a comment" {
  rest = each(
    "<span style='backg",
    "</mar",
    "<p class='a>b<h4>C</h4>",
    "<!-- a <h4>B</h4>",
    "<![CDATA[<h4>B</h4>",
  )
  expect text_of("<p>a{rest}") fails Unreadable { .. }
}

test "text that only looks cut off is kept" {
  text = each("AT&T", "1 < 2", "1 <2", "a <")
  expect text_of("<p>{text}") == text
}

test "a web archive is refused" {
  archive =
    "MIME-Version: 1.0\r\nContent-Type: multipart/related\r\n\r\n<mark>It does</mark> n=\r\not"
  expect text_of(archive) fails Unreadable { .. }
}

test "an archive is told by its headers, and not by text that mentions them" {
  mark: List<u8> = each([], [0xef, 0xbb, 0xbf])
  before = each("", "From: <Saved by Blink>\r\nSubject: A long\r\n title\r\n", "Date: today\n")
  header = each("MIME-Version: 1.0\r\n", "Mime-Version: 1.0\n")
  expect text_of(concat([mark, before, header, "\n<p>a"])) fails Unreadable { .. }
  expect text_of(concat([mark, "<p>\n", header])) == "\n{header}"
}

test "a file that decodes to half a character is refused" {
  name = each("unicode_escape", "raw-unicode-escape")
  expect text_of(concat(["<meta charset={name}>", `\ud800`, [0xe9]])) fails Unreadable { .. }
}

table Comment | html: Str {
  usual       | "<!-- a -->"
  empty       | "<!---->"
  abrupt      | "<!-->"
  one_dash    | "<!--->"
  bang        | "<!-- a --!>"
  empty_bang  | "<!----!>"
  many_dashes | "<!-- a ---!>"
  early_bang  | "<!--!> a -->"
  dash_bang   | "<!---!> a -->"
  near_ends   | "<!-- > -> -!> --! > --!!> a -->"
  nested      | "<!-- <p>a\n<!-->"
  spaced      | "<!-- a -- >"  // Python's parser ends a comment here, though a browser doesn't.
}

test "however comments end, all of the text between them is kept, and none inside" (
  comments: List<Comment>,
) {
  expect text_of(comments.map(comment => "{comment.html}x").join("")) == "x".repeat(comments.size)
}

test "words after an odd comment are read and checked" with scenarios {
  html = """
    <h4>Trade is good</h4>
    <p>Li 19</p>
    <p><mark>Trade does</mark> <!--> not <!-- a --!> <mark>stop war</mark> <!-- b --> <mark>today</mark>.</p>
    """

  expected = """
    READING SCRIPT

    == case.html ==

    1. Trade is good
       Li 19
       > Trade does stop war today

    TIMING

    Speaker    Cards  Words  Words/min  Time
    case.html      1     10        200  0:03

    CARDS TO REVIEW: 1 of 1

    1. Trade is good (case.html)
       - Skips the negation "not".
         Source: Trade does not stop war today.
         Read:   Trade does stop war today

    """

  expect_report("case.html", html, expected)
}
