# Notes

README.md says what a filler, a plain death and a near match are.

## Rules that must always hold
1. Nobody can learn anything about a living deed holder, not even from a count or a failed search,
   even if their entry has a filler for a death or a burial, and even by asking for a name with a
   plot, or for near matches. So the interment of a deed holder who is treated as living takes no
   place.
2. If my relative is recorded as dead, asking for their name or their plot finds them, and gives
   their own dates and plot. If their death is plain, neither a filler nor a booked funeral hides
   them.
3. When several people match, I get the candidates, and the server never picks one for me.
4. A list that leaves anyone out says so, with the true total.
5. Other clients don't keep me waiting for my answer, even among a million people. A slow or
   overlong request is cut off. No form of query holds me up, and nor does looking for near matches.
   No flood of queries, from clients that wait or that hang up, keeps me from a plot's answer.
6. I send one line, get one answer in plain text, and the connection closes.
7. A damaged file is refused whole, so no answer comes from part of one.
8. If I ask again with a candidate's name and any date or plot in their row, they're among the
   matches. The exception is a query that's wholly a plot's number, which gets that plot.
9. A near match is never passed off as a match: I never get someone's record for a search that they
   don't match.
10. A plot's free places are never below 0, or above its `places`, and their line is all that
    `places` changes in any answer.

## Other rules

### The file
- A year before 1000 is a mistake, and so is a field that README.md doesn't list. `places` is
  written in digits alone, so `3.0` and `1e2` are mistakes too.
- A birth in the future hides nobody by itself. It hides a deed holder only through a death or
  burial that's dated before it, so one who has just `"dead": true` is shown.
- If an entry is shown, a filler in it is ordered and searched for as any date is.
- There are no contact details, in the file or in an answer, since a dead holder's address is often
  a living relative's too.

### Reading a query
- Any of Unicode's white space, such as a tab, counts as a space.
- In a plot's number, the breaks between numbers count, and so do leading zeros: 1-12, 11-2 and
  1-012 are three plots. 12½ is the same plot as 12 1/2 and 12-1-2.
- A plot that doesn't exist is searched for as a name, so `A-1944` finds anyone with the initial A
  and a date in 1944.
- A month or a day is written as in the file, and set off by spaces or commas. An unknown date fits
  nothing. A date's numbers are still words too, so `Unknown 1980-03` finds someone of that name.
- Part of a word doesn't match, apart from its initial. A hyphen separates words.
- Ǆ, Ǉ and Ǌ aren't initials. So `L. Horvat` finds Ljubo Horvat, but `Lj. Horvat` and `Ǉ. Horvat`
  don't.
- A date or a plot is no part of an exact name. If a query has several readings, a name is exact if
  it's so in a reading that finds that person.
- A search with punycode is also read as it was sent, so that rules 2 and 8 hold for a name or a
  plot that looks like punycode in the file. If it's such a name or plot, then what it decodes to
  isn't taken for `help` or for another plot.
- A search ends in `?` if it does once its punycode is decoded, whatever spaces follow. The `?` is
  no part of a date or of punycode before it.

### Counting differences
- A letter is what a reader sees as one, as an initial is. But apart from being initials, Æ, Œ and Ĳ
  count as two letters each, as AE, OE and IJ do. So a search for `Æ 1950` allows differences,
  though one for `A 1950` doesn't.
- Numbers, in any script, are passed over in saying which words are first, last or neighbors.
- Each word or year of a search has its own differences, even if it's repeated, and one word of a
  record may serve several of them. A repeated month or day counts once.
- Two slips may touch the same letters, as when a letter is added between two that were swapped.

### Connections and queues
- A line has to end in CR LF or LF to be answered, and anything after it is ignored. A client
  that's still sending once it has been answered is cut off within a tenth of a second, and may lose
  the part of its answer that it hadn't received.
- A search is broad if it has to look at over 5,000 people. Each way of reading it looks at those
  who have its rarest word, year or plot, once for each of its months and days.
- Queries that are slow to make sense of wait in the queue for broad searches too. They are:
  - any query of over 200 bytes, once its punycode is decoded
  - one whose ligatures unfold it to more than that, and to more than any plot's number
  - a search of over 32 words
  - a search in punycode that has over 300 bytes as sent and decoded together
- Looking for near matches has a queue of its own, so a search that matches never waits in it unless
  it ends in `?`. A broad search that finds nobody waits in both.
- In each queue, addresses take turns. A search that has waited for 30 seconds is told that the
  server is busy.
- When every slot is taken, a client that hasn't finished its line may be cut off before its time is
  up, to make room for a new one. If a waiting search gives up its slot, it's the newest of the
  address that has the most waiting. One whose turn has begun is left to finish it.
- A client that hangs up stays in its queue, since it looks just like one that has only closed its
  sending side, and that one still gets its answer.
- Queries aren't logged.
