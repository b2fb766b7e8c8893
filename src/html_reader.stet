// Splits an HTML file into tags and text with Python's html.parser. html_reader.py answers the
// port.
import glue

// A start tag, with the attributes that affect how it looks. The name is in lower case.
pub data Tag {
  name: Text,
  id: Text = "",
  classes: List<Text> = [],
  style: Text = "",
  is_hidden: Bool = false,
}

// Tags come as they're written, so they needn't be balanced.
pub type Token = start(Tag) | end(Text) | text(Text) | style_sheet(Text) | linked_sheet(Text)

pub data Unreadable { reason: Text }

pub port HtmlReader {
  // Works out the file's encoding, and replaces character references. html.parser gives up on a
  // few malformed declarations, which is a LibraryError.
  tokens(file: [u8]) readonly -> List<Token> fails Unreadable | glue.LibraryError
}
