"""The Python side of html_reader.stet. It decodes and splits a file, and decides nothing about cards."""

import codecs
import re
from html.parser import HTMLParser

from stet import Tag, Token, Unreadable

BYTE_ORDER_MARKS = [
    (codecs.BOM_UTF8, "utf-8-sig"),
    (codecs.BOM_UTF16_LE, "utf-16"),
    (codecs.BOM_UTF16_BE, "utf-16"),
]
DECLARED_ENCODING = re.compile(rb"<meta[^<>]*charset\s*=\s*[\"']?([\w-]+)", re.IGNORECASE)
UTF8_PUNCTUATION = b"\xe2\x80"  # How curly quotes and dashes begin in UTF-8.
# A web archive (.mht) begins with the headers of an e-mail, and its HTML is encoded like one.
ARCHIVE_START = re.compile(r"(?:(?:[\w-]+:|[ \t]+[^<\s]).*\n)*MIME-Version:", re.IGNORECASE)
MARKUP_START = re.compile(r"<[A-Za-z/!?]")
# html.parser only knows the last of these ends. A browser also ends a comment at the others.
COMMENT = re.compile(r"<!--(?:-?>|.*?--(?:!|\s*)>)", re.DOTALL)

# A browser doesn't show the text of these elements.
UNSHOWN = {"script", "style", "template", "title", "xml"}


def legacy_encoding(file):
    """Returns the encoding of a file that has no byte order mark and isn't valid UTF-8."""
    declared = DECLARED_ENCODING.search(file)
    if not declared:
        # Reading damaged UTF-8 as Windows-1252 would garble the apostrophe in "don't", and hide a negation.
        return "utf-8" if UTF8_PUNCTUATION in file else "cp1252"

    # As in a browser, these two labels mean Windows-1252.
    name = codecs.lookup(declared[1].decode("ascii")).name
    return "cp1252" if name in ("ascii", "iso8859-1") else name


def decode(file):
    for mark, encoding in BYTE_ORDER_MARKS:
        if file.startswith(mark):
            return file.decode(encoding)

    if b"\0" in file or file.startswith((b"%PDF", b"{\\rtf")):
        raise Unreadable("it isn't HTML, so export it as a web page first")

    try:
        return file.decode("utf-8")
    except UnicodeDecodeError:
        return file.decode(legacy_encoding(file))


def with_media(css, media):
    """Returns a style sheet, inside an at-rule if its media attribute doesn't cover every screen."""
    if {query.strip() for query in media.lower().split(",")} & {"", "all", "screen"}:
        return css
    return f"@media {media} {{{css}}}"


class Tokenizer(HTMLParser):
    def __init__(self):
        super().__init__(convert_charrefs=True)
        self.tokens = []
        self.unshown = []  # The names of the open elements that are in UNSHOWN.
        self.media = ""  # The media attribute of the last of those to open.

    def parse_comment(self, i, report=True):
        """Returns where the comment that starts at i ends, or -1 if it never does."""
        comment = COMMENT.match(self.rawdata, i)
        return comment.end() if comment else -1

    def handle_starttag(self, tag, attrs):
        # If an attribute is repeated, the first one counts.
        values = {name: value or "" for name, value in reversed(attrs)}
        if tag in UNSHOWN:
            self.unshown.append(tag)
            self.media = values.get("media", "")
        elif self.unshown:
            pass
        elif tag == "link" and "stylesheet" in values.get("rel", "").lower().split():
            self.tokens.append(Token.linked_sheet(values.get("href", "")))
        else:
            classes = values.get("class", "").split()
            start = Tag(tag, values.get("id", ""), classes, values.get("style", ""), "hidden" in values)
            self.tokens.append(Token.start(start))

    def handle_endtag(self, tag):
        if not self.unshown:
            self.tokens.append(Token.end(tag))
        elif self.unshown[-1] == tag:
            self.unshown.pop()

    def handle_data(self, data):
        if not self.unshown:
            self.tokens.append(Token.text(data))
        elif self.unshown == ["style"]:
            self.tokens.append(Token.style_sheet(with_media(data, self.media)))


def tokens(file: bytes) -> list[Token]:
    try:
        text = decode(file)
        text.encode("utf-8")  # Some of Python's own encodings can give half of a surrogate pair.
    except UnicodeEncodeError as error:
        raise Unreadable("it isn't valid text in the encoding that it declares") from error
    except UnicodeDecodeError as error:
        raise Unreadable(f"byte {error.start} isn't valid in the file's encoding") from error
    except LookupError as error:
        raise Unreadable("it declares an unknown encoding") from error

    if ARCHIVE_START.match(text):
        raise Unreadable("it's a web archive (.mht), so export it as a plain web page first")

    tokenizer = Tokenizer()
    tokenizer.feed(text)
    if tokenizer.unshown:
        raise Unreadable(f"a <{tokenizer.unshown[0]}> is never closed, which hides the rest of the file")

    # close() would turn unfinished markup into text, or drop it, and can take minutes to do so.
    if MARKUP_START.match(tokenizer.rawdata):
        raise Unreadable("it ends inside a tag or a comment, so it's damaged or cut off")

    tokenizer.close()
    return tokenizer.tokens
