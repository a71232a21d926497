# Notes

## Open questions
- **Does a birth in the future hide someone?** Here only a future death or burial does. A birth
  that's mistyped as 2950 is a slip like any other, so it hides only a deed holder.
- **Can an interment be a filler too?** Here any interment records a death, even one that's dated
  1900-01-01 beside a `died` of 1900-01-01, unless the entry has a later birth. If the office's
  system writes interments for graves that are only reserved, that would expose a living holder.

## Rules that must always hold
1. Nobody can learn anything about a living deed holder, not even from a count or a failed search,
   even if their entry has a filler for a death, and even by asking for a name with a plot.
2. If my relative is recorded as dead, asking for their name or their plot finds them, and gives
   their own dates and plot.
3. When several people match, I get the candidates, and the server never picks one for me.
4. A list that leaves anyone out says so, with the true total.
5. A slow or overlong request is cut off, and doesn't keep me waiting for my answer.
6. I send one line, get one answer in plain text, and the connection closes.
7. A damaged file is refused whole, so no answer comes from part of one.
8. If I ask again with a candidate's name and any date or plot in their row, they're among the
   matches.
9. No form of query keeps other visitors waiting.

## Other rules
- Only a person's own entry records their death. Great age doesn't count, and nor does sharing a
  name with someone who is buried.
- A filler is shown, ordered and searched for as any date is, if its entry is shown at all.
- A plot with a living deed holder reads just as one with no holder does.
- There are no contact details, in the file or in an answer, since a dead holder's address is often
  a living relative's too.
- A plot that doesn't exist is searched for as a name, so `A-1944` finds anyone with the initial A
  and a date in 1944.
- A query that is wholly a plot's number gets the plot, even if it could be a name with a date or
  another plot. `help` gets the instructions, even if it's someone's name.
- In a plot's number, the breaks between numbers count, and so do leading zeros: 1-12, 11-2 and
  1-012 are three plots. 12½ is the same plot as 12 1/2 and 12-1-2.
- A month or a day is written as in the file, and set off by spaces or commas. An unknown date fits
  nothing. A date's numbers are still words too, so `Unknown 1980-03` finds someone of that name.
- Part of a word doesn't match, apart from its initial. A hyphen separates words.
- A date or a plot is no part of an exact name. If a query has several readings, a name is exact if
  it's so in a reading that finds that person.
- A search with punycode is also read as it was sent, so that rules 2 and 8 hold for a name or a
  plot that looks like punycode in the file. If it's such a name or plot, then what it decodes to
  isn't taken for `help` or for another plot.
- Any of Unicode's white space, such as a tab, counts as a space in a query.
- Apart from exact names, people are listed by year of death, or else of burial, and then in the
  file's order. Those with neither year come last.
- "The future" is judged once, by the date in UTC when the server starts. So someone whose funeral
  is entered in advance is hidden until a start on or after that day.
- A year before 1000 is a mistake in the file, and so is a field that README.md doesn't list.
- A line has to end in CR LF or LF to be answered, and anything after it is ignored. A client
  that's still sending once it has been answered is cut off within a tenth of a second, and may lose
  the part of its answer that it hadn't received.
- When every slot is taken, a client that hasn't finished its line may be cut off before its time is
  up, to make room for a new one.
- A search is broad if it has to look at over 5,000 people. Each way of reading it looks at those
  who have its rarest word, year or plot, once for each of its months and days. A broad search waits
  in line with others, and addresses take turns. After 30 seconds, it's told that the server is
  busy. Any query of over 200 bytes, once its punycode is decoded, waits in that line too.
- Queries aren't logged.
