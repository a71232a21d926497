// Decides which queries are too slow to be answered at once, while other visitors wait. Those go to
// the queue for broad searches. Looking for near matches has a queue of its own, and isn't counted.
import unicode
import ./directory { Directory }
import ./intent
import ./punycode
import ./search
import ./spelling

// A search that looks at more people than this is broad.
const max_quick_cost = 5000

// In bytes. That's enough for any name or plot's number in a file.
const max_quick_size = 200

// These are ample for a real name with its dates and plot.
const max_quick_words = 32
const max_quick_size_of_both = 300  // a search in punycode, and what it decodes to

// Returns true if `reply.answer_without_near` may take more than about half a millisecond. Each
// check here is itself quick only for a query that has passed those before it.
pub fn is_slow(cemetery: Directory, line: [u8]) -> Bool {
  query = unicode.trim(line.utf8() else return false)
  decoded = punycode.decode_pieces(query)
  if is_slow_to_split(cemetery, decoded) { return true }

  // A query that ends in ? either gets a plot, or has all of its searching done in the other queue.
  meant = intent.as_meant(cemetery, query)
  if search.asks_for_near(meant) { return false }

  match intent.of(cemetery, meant) {
    :help | :plot(_) => false
    :search(word_count) => is_slow_to_read(query, decoded, word_count) or is_broad(cemetery, query)
  }
}

// Just finding the words of a long query can be slow. Punycode can pack in four lines, and one
// ligature can unfold to four words.
fn is_slow_to_split(cemetery: Directory, decoded: Str) -> Bool {
  decoded.size > max_quick_size
    or spelling.unfolded_size(decoded) > max(max_quick_size, cemetery.longest_plot_size)
}

// Each word could begin a plot's number, and add a reading. Punycode is also read as it was sent.
fn is_slow_to_read(query: Str, decoded: Str, word_count: Size) -> Bool {
  word_count > max_quick_words
    or (decoded != query and query.size + decoded.size > max_quick_size_of_both)
}

fn is_broad(cemetery: Directory, query: Str) -> Bool {
  cemetery.search_cost(cemetery.readings(query)) > max_quick_cost
}
