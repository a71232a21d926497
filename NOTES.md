# Notes

## Open questions
- **Should Ǆ, Ǉ and Ǌ be initials too?** Like Ĳ, each is one letter that's read as two, so `Ǉ. Horvat`
  and `Lj. Horvat` don't find Ljubo Horvat, though `L. Horvat` does. The owner has named only Æ, Œ
  and Ĳ, so only those are.

## Rules that must always hold
1. Nobody can learn anything about a living deed holder, not even from a count or a failed search,
   even if their entry has a filler for a death or a burial, and even by asking for a name with a
   plot, or for near matches.
2. If my relative is recorded as dead, asking for their name or their plot finds them, and gives
   their own dates and plot.
3. When several people match, I get the candidates, and the server never picks one for me.
4. A list that leaves anyone out says so, with the true total.
5. A slow or overlong request is cut off, and doesn't keep me waiting for my answer.
6. I send one line, get one answer in plain text, and the connection closes.
7. A damaged file is refused whole, so no answer comes from part of one.
8. If I ask again with a candidate's name and any date or plot in their row, they're among the
   matches.
9. No form of query keeps other visitors waiting, and nor does looking for near matches, even among
   a million people.
10. A near match is never passed off as a match: I never get someone's record for a search that they
    don't match.
11. A plot's free places are never below 0, or above its `places`.
12. Adding `places` to a plot changes nothing in any answer but that one line.
13. If my relative's death is plain, neither a filler nor a booked funeral hides them.
14. The interment of a deed holder who is treated as living takes no place.
15. No flood of queries, from clients that wait or that hang up, keeps me from a plot's answer.

## Other rules
- Only a person's own entry records their death. Great age doesn't count, and nor does sharing a
  name with someone who is buried.
- A birth in the future is only a slip, so it hides only a deed holder.
- A deed holder's interment that's dated with a filler doesn't record a death. An undated one does.
- A filler is shown, ordered and searched for as any date is, if its entry is shown at all.
- A plot with a living deed holder reads just as one with no holder does.
- An interment of someone who holds no deed takes a place even if they're treated as living, as when
  their funeral is entered in advance. Nothing else of them is shown.
- The log of plots with more interments than places is for the office, so it counts every interment,
  even a living deed holder's.
- There are no contact details, in the file or in an answer, since a dead holder's address is often
  a living relative's too.
- A plot that doesn't exist is searched for as a name, so `A-1944` finds anyone with the initial A
  and a date in 1944.
- A query that is wholly a plot's number gets the plot, even if it could be a name with a date or
  another plot. `help` gets the instructions, even if it's someone's name.
- In a plot's number, the breaks between numbers count, and so do leading zeros: 1-12, 11-2 and
  1-012 are three plots. 12½ is the same plot as 12 1/2 and 12-1-2.
- A month or a day is written as in the file, and set off by spaces or commas. An unknown date fits
  nothing. A date's numbers are still words too, so `Unknown 1980-03` finds someone of that name.
- Part of a word doesn't match, apart from its initial. A hyphen separates words.
- Apart from being initials, Æ, Œ and Ĳ count as two letters each, as AE, OE and IJ do. So a search
  for `Æ 1950` allows differences, though one for `A 1950` doesn't.
- A date or a plot is no part of an exact name. If a query has several readings, a name is exact if
  it's so in a reading that finds that person.
- A search with punycode is also read as it was sent, so that rules 2 and 8 hold for a name or a
  plot that looks like punycode in the file. If it's such a name or plot, then what it decodes to
  isn't taken for `help` or for another plot.
- Any of Unicode's white space, such as a tab, counts as a space in a query.
- A search that finds nobody gets those who are at most three differences away, and one that ends in
  `?` gets them after its matches.
- Apart from exact names and the number of differences, people are listed by year of death, or else
  of burial, and then in the file's order. Those with neither year come last.
- In counting differences, a letter is what a reader sees as one, as an initial is. Numbers, in any
  script, are passed over in saying which words are first, last or neighbors.
- Each word or year of a search has its own differences, even if it's repeated, and one word of a
  record may serve several of them. A repeated month or day counts once.
- Two slips may touch the same letters, as when a letter is added between two that were swapped.
- A search ends in `?` if it does once its punycode is decoded, whatever spaces follow. The `?` is
  no part of a date or of punycode before it.
- "The future" is judged once, by the date in UTC when the server starts. So someone whose funeral
  is entered in advance is hidden until a start on or after that day, unless their death is plain.
- A year before 1000 is a mistake in the file, and so is a field that README.md doesn't list.
- `places` is written in digits alone, so `3.0` and `1e2` are mistakes too.
- A line has to end in CR LF or LF to be answered, and anything after it is ignored. A client
  that's still sending once it has been answered is cut off within a tenth of a second, and may lose
  the part of its answer that it hadn't received.
- When every slot is taken, a client that hasn't finished its line may be cut off before its time is
  up, to make room for a new one.
- A search is broad if it has to look at over 5,000 people. Each way of reading it looks at those
  who have its rarest word, year or plot, once for each of its months and days. A broad search waits
  in line with others, and addresses take turns. After 30 seconds, it's told that the server is
  busy. Any query of over 200 bytes, once its punycode is decoded, waits in that line too. So does
  one whose ligatures unfold it to more than that, and to more than any plot's number. So does a
  search of over 32 words, or one in punycode that has over 300 bytes as sent and decoded together.
- Looking for near matches waits in a line of its own, in the same way, so a search that matches
  never waits in it unless it ends in `?`. A broad search that finds nobody waits in both.
- When a new client finds every slot taken, a search that's waiting in either line is told that the
  server is busy, and gives up its slot. It's the newest of the address that has the most waiting.
  One whose turn has begun is left to finish it.
- A client that hangs up keeps its place in line, since it looks just like one that has only closed
  its sending side, and that one still gets its answer.
- Queries aren't logged.
