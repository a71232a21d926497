// Turns a query into the text that's sent back. A line that begins with % is a remark, as is usual
// in WHOIS.
import ./directory { Directory }
import ./records { Plot }

const value_column = 13

const help = """
  % Send one line with a plot number, such as A-12.
  % Case, accents and punctuation don't matter.

  """

pub fn answer(cemetery: Directory, line: [u8]) -> Text {
  query = line.utf8() else return refusal("the query isn't UTF-8. Try it without accents")
  "% {cemetery.cemetery}\n\n{body(cemetery, query.trim())}".replace("\n", "\r\n")
}

pub fn refusal(reason: Str) -> Text { "% Error: {reason}.\r\n" }

fn body(cemetery: Directory, query: Str) -> Text {
  if query is "" | "?" or query.equals_no_case_ascii("help") { return help }
  if cemetery.plot(query) is some(plot) { return describe_plot(plot) }
  "% No match. Send \"help\" to see how to ask.\n"
}

fn describe_plot(plot: Plot) -> Text {
  var text = field("Plot", plot.number)
  if plot.location is some(location) { text.add(field("Location", location)) }
  text
}

fn field(name: Str, value: Str) -> Text { "{"{name}:".pad_end(value_column)}{value}\n" }
