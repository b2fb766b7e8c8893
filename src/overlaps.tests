import server/scenarios
import ./main { expect_output }
import ./notation { marked, starred }

// Describes each overlap, as in "1 shares 10 with 0".
fn found(texts: [Str]) -> List<Text> {
  passages = texts.map(text => starred(text))
  var lines = List<Text>()
  for card, overlap in find(passages.map(passage => passage[..])) {
    for other, count in overlap.shared { lines.push("{card} shares {count} with {other}") }
    for other, count in overlap.reread { lines.push("{card} rereads {count} of {other}") }
  }

  lines
}

test "excerpts overlap if they have ten words in a row in common" {
  expect found(["x a b c d e f g h i j k", "a b c d e f g h i j k y"]) == ["1 shares 11 with 0"]
  expect found(["x a b c d e f g h i j", "A, b-c d\ne “f” g h i j. y"]) == ["1 shares 10 with 0"]
  expect found(["x a b c d e f g h i", "a b c d e f g h i y"]) == []
}

test "short passages overlap only if they're the same" {
  expect found(["It works.", "It fails.", "it works", "", ""]) == ["2 shares 2 with 0"]
}

expect found(["a b c d e f g h i j a b c d e f g h i j"]) == []

test "words that are read again are counted against the first card to read them" {
  expect found(["*a b* c d", "a *b c* d", "a b *c d*"])
    == ["1 shares 4 with 0", "1 rereads 1 of 0", "2 shares 4 with 0", "2 rereads 1 of 1"]
}

test "a word that's read again is traced to its first card through the excerpts between" {
  expect found([
    "a b c d e f g h i *j*",
    "a b c d e f g h i j k l m n o p q r s",
    "*j* k l m n o p q r s",
  ]) == ["1 shares 10 with 0", "2 shares 10 with 1", "2 rereads 1 of 0"]
}

expect found(["ÉIRE agreed", "Éire agreed", "éire agreed"])
  == ["1 shares 2 with 0", "2 shares 2 with 0"]

type Position = Int where 0 <= it < 20
type Length = Int where 10 <= it < 25

test "excerpts of one source overlap just where their ranges do" (
  first: (Position, Length),
  second: (Position, Length),
) {
  var texts = List<Text>()
  for (start, size) in [first, second] {
    texts.push(List.filled_by(size, at => marked("w{start + at}", (start + at) % 2 == 0)).join(" "))
  }

  start = max(first.0, second.0)
  common = min(first.0 + first.1, second.0 + second.1) - start
  if common < 10 {
    expect found([texts[0], texts[1]]) == []
  } else {
    even = List.filled_by(common, at => start + at).count(at => at % 2 == 0)
    expect found([texts[0], texts[1]]) == ["1 shares {common} with 0", "1 rereads {even} of 0"]
  }
}

test "punctuation inside a word neither hides an overlap nor makes one" {
  expect found([
    "x the US has long said that it doesnt owe them",
    "the U.S. has long said that it doesn’t owe them y",
  ]) == ["1 shares 10 with 0"]

  expect found(["x the U.S. doesn't owe 1,000,000 yet", "the U.S. doesn't owe 1,000,000 yet y"])
    == []
}

// Two ways to type the same words.
table Typing | first: Str   | second: Str  | word_count: Int {
  plain      | "trade"      | "“Trade,”"   | 1
  contracted | "doesn’t"    | "doesn't"    | 1
  owned      | "China's"    | "Chinas"     | 1
  initials   | "U.S."       | "US"         | 1
  number     | "1,000.5"    | "1000.5"     | 1
  compound   | "well-known" | "well known" | 2
  unspaced   | "rose.Then"  | "rose. Then" | 2
  footnote   | "rose.12"    | "rose. 12"   | 2
}

test "however a passage is typed, each of its words is counted once" (words: List<Typing>) {
  first = "*It " + words.map(word => word.first).join(" ")
  second = "*It " + words.map(word => word.second).join(" ")
  count = 1 + words.sum(word => word.word_count)
  expect found([first, second]) == ["1 shares {count} with 0", "1 rereads {count} of 0"]
}

test "cards in different files are linked by ten words in a row, or by a whole short passage"
    with scenarios {
  first = """
    <h1>Speaker: Ana</h1>
    <h4>Bans work</h4>
    <p>Li 24</p>
    <p><mark>A ban on diesel cars cut smog</mark> by a third within five years.</p>
    <h4>Bans work</h4>
    <p>Roy 23</p>
    <p><mark>Asthma rates fell by half.</mark></p>
    """

  second = """
    <h4>It acts quickly</h4>
    <p>Li 24</p>
    <p>We found that a ban on diesel cars <mark>cut smog</mark> by a third, <mark>within five years</mark>.</p>
    <h4>Children gain</h4>
    <p>Roy 23</p>
    <p>ASTHMA rates <mark>fell</mark> by half</p>
    <h4>Smog fell</h4>
    <p>Ng 22</p>
    <p>A ban on diesel cars <mark>cut smog</mark> by a tenth.</p>
    """

  expected = """
    CARDS TO REVIEW: 2 of 5

    3. It acts quickly (b.html)
       - Shares 13 words with the passage of card 1 (Ana, a.html).
       - Reads 2 words that card 1 has already read.

    4. Children gain (b.html)
       - Shares 5 words with the passage of card 2 (Ana, a.html).
       - Reads 1 word that card 2 has already read.

    """

  expect_output("--only review a.html b.html", [("a.html", first), ("b.html", second)], expected)
}
