// Works out the ways in which a search can be read. It finds everyone whom any of them finds.
import unicode
import ./dates { PartialDate }
import ./spelling

// One thing that a visitor may have meant.
pub data Reading {
  words: List<Text> = [],  // from `spelling.words`, so they include initials and years
  dates: List<PartialDate> = [],
}

pub fn readings(query: Str) -> List<Reading> {
  // Whatever a name looks like, it can be asked for as it's written.
  claim result.has(Reading { words: spelling.words(query) })

  var all: List<Reading> = [Reading { words: spelling.words(query) }]
  var whole = Reading {}
  for piece in unicode.words(query) { whole.add(piece) }
  all.push_unique(whole)
  all
}

// Takes a piece of a query that has no spaces.
fn Reading.add(edit self, piece: Str) {
  for part in piece.split(',') {
    match PartialDate.read(part) {
      none | some(:year(_)) => @words.append(spelling.words(part))
      some(date) => @dates.push_unique(date)
    }
  }
}
