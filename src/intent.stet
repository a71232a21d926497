// Works out whether a query asks for the instructions, for a plot or for a search.
import unicode
import ./directory { Directory }
import ./punycode
import ./records { Plot }
import ./spelling

pub type Intent = help | plot(read Plot) | search(word_count: Size)

// Takes a query from `as_meant`. Only what's neither of the others is a search.
pub fn of(cemetery: Directory, meant: Str) -> Intent {
  if meant is "" | "?" or meant.equals_no_case_ascii("help") { return :help }
  words = spelling.words(meant)
  if cemetery.plot_by_words(words) is some(plot) { :plot(plot) } else { :search(words.size) }
}

// Decodes a query's punycode, unless it's the file's own way of writing a plot's number or a name.
pub fn as_meant(cemetery: Directory, query: Str) -> Text {
  decoded = punycode.decode_pieces(query)
  if decoded == query or cemetery.plot(query) is not none or cemetery.has_name(query) {
    return copy query
  }

  copy unicode.trim(decoded)
}
