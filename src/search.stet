// Works out the ways in which a search can be read. It finds everyone whom any of them finds.
import unicode
import ./dates { PartialDate }
import ./punycode
import ./records { Plot }
import ./spelling

// One thing that a visitor may have meant.
pub data Reading {
  words: List<Text> = [],  // from `spelling.words`, so they include initials and years
  dates: List<PartialDate> = [],
  plot: Text? = none,  // a plot key
}

// `plots` has the cemetery's plots by their keys.
pub fn readings(query: Str, plots: Map<Text, Plot>) -> List<Reading> {
  // Whatever a name looks like, it can be asked for as it's written.
  claim result.has(Reading { words: spelling.words(query) })

  var all: List<Reading> = [Reading { words: spelling.words(query) }]
  for spelled in spellings(query) {
    for reading in readings_by_pieces(spelled, plots) { all.push_unique(reading) }
  }

  all
}

// Returns the query as it was sent, and then decoded if it has punycode. The first is kept since a
// name or a plot in the file could itself look like punycode, and must still be found.
fn spellings(query: Str) -> List<Text> {
  sent = without_question_mark(query)
  decoded = without_question_mark(punycode.decode_pieces(sent))
  if decoded == sent { [decoded] } else { [sent, decoded] }
}

// Takes a query whose punycode has been decoded.
pub fn asks_for_near(query: Str) -> Bool { unicode.trim(query).ends_with("?") }

// The mark would spoil a date or a piece of punycode before it.
fn without_question_mark(query: Str) -> Text {
  copy unicode.split_suffix_where(query, char => char == '?' or char.is_space()).0
}

// Reads the dates in a query, and at each of its spaces, tries the rest as a plot's number.
fn readings_by_pieces(query: Str, plots: Map<Text, Plot>) -> List<Reading> {
  // Making a key is slow, so each piece's is made once, and the rest's is cut from the whole's.
  pieces = unicode.words(query)
    .map(text => (text, spelling.plot_key(text)))
    .filter(((_, key)) => not key.is_empty())
  whole_key = pieces.map(((_, key)) => key[..]).join("-")

  var all = List<Reading>(), so_far = Reading {}, start = 0
  for (text, key) in pieces {
    rest = whole_key[start..]
    if start > 0 and plots.has(rest) { all.push(Reading { ..so_far, plot: copy rest }) }
    so_far.add(text)
    start += key.size + 1
  }

  all + [so_far]
}

// Takes a piece of a query that has no spaces.
fn Reading.add(edit self, piece: Str) {
  for part in piece.split(',') {
    match PartialDate.read(part) {
      none | some(:year(_)) => @words.append(spelling.words(part))
      some(date) => @dates.push_unique(date)
    }
  }
}
