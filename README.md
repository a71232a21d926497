# Burial Plot Whois Server

This is a WHOIS server (RFC 3912) for a cemetery. Someone who is looking for a relative's grave
sends it a name or a plot number, and is told who is buried where, and when. It answers from a file
that the cemetery supplies. A deed holder, who owns the right to use a plot, never appears unless
the file records them as dead.

To try it on the sample file, run this from the project's top:

    stet build
    tmp/main --listen 127.0.0.1:4343 --records sample/elm-hill.json

It runs until you stop it. Ask it with any WHOIS client (whose usual port is 43), or from bash in a
second terminal:

    $ exec 3<>/dev/tcp/127.0.0.1/4343; printf 'smith\r\n' >&3; cat <&3
    % Elm Hill Cemetery

    % 3 people match. Ask again with a fuller name, or add a date or a plot number.

    Name                      Born        Died        Buried      Plot  Deeds
    John Albert Smith         1930        1944        unknown     A-13  -
    John Smith                1901-07-14  1980-03-02  1980-03-06  A-12  A-12, A-13
    Mary Smith (née O'Brien)  1903-05     1991-11-20  1991-11-25  A-12  -

## Queries
| Send | To get |
|-|-|
| `A-12`, `a12` or `A 12` | The plot, its free places, and its interments and dead deed holders, up to 200 of each |
| `John Smith`, `smith, j` or `obrien` | Those whose names have all of these words or initials, in any order |
| `John Smith 1980` | Only those who were also born, died or were buried in that year |
| `John Smith 1980-03-02` or `1980-03, Smith` | Likewise for a day or a month, which fits any date that agrees with it as far as both go, such as `1980` |
| `John Smith A-12` or `Smith 1944 a 13` | Only those who are buried in that plot or held it. The plot comes last, after a space |
| `John Smith?` | Those who match and those who are near, in one list |
| `help`, `?` or an empty line | Instructions |

Case, accents and apostrophes don't matter. A query that can be read in several ways, as
`Smith 1980` can if there's a plot 1980, finds everyone whom any reading finds. But a query that's
wholly a plot's number always gets that plot, and `help` always gets the instructions.

Æ, Œ and Ĳ are initials of the words that begin with them, whether they're written as one letter or
as AE, OE and IJ. So are A, O and I.

One match gets the person's record, and several get a list of up to 50, with exact names first. A
record has up to 200 of the person's deeds, and a row in a list has up to 5. A list that's cut short
says so, and gives the total.

Queries and answers are in UTF-8. Some clients send Müller as `xn--mller-kva`, so each piece of a
query between spaces or dots that begins with `xn--` is first decoded (RFC 3492), if it can be.

## Free places
If the file gives a plot's `places`, the plot's answer has one more line, after its `Location`, or
after `Plot` if it has none:

    Free places: 1 of 3

Each interment in the plot takes a place, whatever its date, even if the list is cut short. So does
one that isn't listed, such as a funeral that's entered in advance. A deed takes none. The exception
is the interment of a deed holder who is treated as living. It takes no place, since the count would
give them away. That includes a holder of any plot whose funeral is booked but whose death isn't
recorded, so a plot can show room that it doesn't have.

A plot with more interments than places has 0 free. The file is still used, and as it starts, the
server logs that plot's position. The log counts every interment, even such a holder's.

## Near matches
A search that finds nobody gets the near matches. Since a namesake can hide a relative, a search
that ends in `?` gets them too, after those who match. Either way it's a table of up to 50, even for
one person, below a line that says what it is and gives the total. Near matches are listed by fewest
differences, and then by year. If there's nobody to list, the answer is "No match". `A-12?` still
gets the plot. If a name in the file ends in `?`, leave off the `?` to get that person's record.

A person is **near** if some reading of the search would find them with at most three differences,
counting the fewest possible. Each of these is one difference:

1. A slip in a word: a letter that's added, dropped, changed, or swapped with its neighbor. A word
   may have one slip if the longer of its two spellings has at least four letters, and two if it has
   at least seven.
2. One word that's written as two or three neighboring words, in the search or in the record, and is
   otherwise the same, as in `Mc Donald` or `Vanderberg`.
3. A short form for its full name, or the reverse. They're exactly Wm for William, Thos for Thomas,
   Jas for James, Chas for Charles, Geo for George, Jno for John, Robt for Robert, Eliz for
   Elizabeth and Margt for Margaret.
4. A word of the search, other than its last, whose initial stands alone in the record.
5. A word of the search, other than its first or last, that the record lacks.
6. A year, month or day that doesn't fit, if its year is at most one from that of the person's
   birth, death or burial, or if they have no dates at all. A year is a number of four digits.

In 1 to 5, only words of letters count, and a word has one kind of difference at most. Plots and
other numbers must fit. A reading with no word of two or more letters allows no differences. Nothing
else is forgiven.

## The cemetery's file
The file is JSON, and sample/elm-hill.json is an example. The server reads it once, so restart it
after a change. If the file has a mistake, the server says where, and exits with 2.

| Object | Fields (`?` is optional) |
|-|-|
| the file | `cemetery` (its name), `plots`, `people` |
| a plot | `number`, which needs a digit, `location?` and `places?` (how many burials it takes in all, a whole number from 1 to 100,000) |
| a person | `name`, `born?`, `died?`, `dead?` (true or false), `interment?`, `deeds?` (plot numbers) |
| an interment | `plot`, `date?` |

Each person has one entry, with an interment, deeds or both. An interment is a burial that has taken
place, and not a reservation. Put a former name in `name`, so that it's found too. A text may have
200 bytes. A date is `"1980"`, `"1980-03"` or `"1980-03-02"`. Leave out one that isn't known.

Texts are shown as they're written. So keep living people out of a plot's `location`, and give joint
deed holders an entry each.

## Who counts as dead
The server shows only those who are **recorded as dead**. It treats everyone else as living, and
leaves them out of every answer. Only a person's own entry counts. Great age doesn't, and nor does
sharing a name with someone who is buried.

The rule uses three terms:

- A **filler** is a date that office systems write for "none". There are four: 1753-01-01,
  1899-12-30, 1900-01-01 and 1970-01-01. Any other past date is taken for a real one.
- A date is **in the future** if it's after the day, in UTC, on which the server started. A year or
  a month is only if all of it is. The server doesn't look again until it's restarted.
- A death is **plain** if the entry has `"dead": true`, or a date of death or burial that's neither
  a filler nor in the future.

To see whether someone is shown, go down this table, and stop at the first row that fits their
entry.

| | If | They are |
|-|-|-|
| 1 | It has `"dead": false`, or a date of death in the future. | hidden |
| 2 | They hold a deed, a death or burial is dated before their birth, and neither it nor the birth is a filler. | hidden |
| 3 | Their death is plain. | shown |
| 4 | It has no interment, or one that's in the future. | hidden |
| 5 | They hold a deed and their interment is dated with a filler, so the grave may only be reserved. | hidden |
| 6 | It has a filler for a death or burial that would be before their birth. | hidden |
| 7 | None of those fits, so they have an interment and nothing speaks against it. | shown |

So a funeral that's booked in advance doesn't hide someone whose date of death has been entered. If
someone really did die or was buried on a filler's day, add `"dead": true`. Those who are shown have
their dates as written.

As it starts, the server logs the entries that need a second look. It gives their positions, such as
`people[0]` for the first, and never a name. It logs anyone who is treated as living although their
entry has `died`, an `interment` or `"dead": true`. It also logs, as needing to be corrected, anyone
who is shown with a death or burial before their birth.

## Limits and speed
A query may have 512 bytes. A client has 10 seconds to begin it and 10 more to finish it, and is
dropped if it then reads nothing for 10 seconds.

Each client takes a slot, of which 1,024 open files allow 704. Broad searches and those for near
matches wait in queues, for up to 30 seconds. If a new client finds every slot taken, one of those
is told that the server is busy, to make room. Other queries are answered in the order that they
come, so each client that floods the server with them can delay a visitor by about half a
millisecond.

With a million people, the server starts in 6 to 10 seconds. Its memory depends on the number of
plots too. It peaked at about 0.85 GB with those people in 400,000 plots, and at about 1.1 GB with a
plot for each. Looking for near matches usually takes 5 to 30 ms, and the slowest search that was
tried took about 0.2 seconds.

## Running the tests and proofs
Run these from the project's top. A change has to pass the last two.

    stet test                        # the quick tests, while you work
    stet prove --thorough            # every proof
    stet test --thorough --scripts   # every test, and test/run.stet on real sockets

The scripts in slow/ aren't among those, since they take minutes or need a quiet machine. Each exits
with 0 if it passes. They write a large file where they're run, so give them a scratch folder:

    stet build
    export PROGRAM="$PWD/tmp/main" PORT=4344
    mkdir -p tmp/slow && cd tmp/slow
    stet run ../../slow/million.stet
    stet run ../../slow/short_queries.stet
    python3 ../../slow/floods.py

## What's proved
The compiler proves the rules below for every file and every query. The numbers in brackets are
those of the rules in NOTES.md. The proofs don't rule out a panic, and they all rely on three jobs
that are only tested:

- Reading the file's JSON and dates.
- Working out what a query or a name says: its punycode, whether it ends in `?`, and its words,
  initials, dates and plot number. Each way of understanding a query is called a *reading*.
- Printing one person's record, row or entry, with their own dates and plot.

Given those, these rules are proved:

- **A living deed holder leaves no trace (1).** Exactly those who are recorded as dead, by the rule
  above, are published. That's judged by the date in UTC when the server starts. Taking any other
  deed holder out of the file changes no byte of any answer, even if their death is in doubt or only
  a filler. The same goes for a hidden person with no deed, except that their interment takes one of
  a plot's `places`. Nothing else of them shows.
- **The dead are found (2).** Each is among the matches for their own name, and among the people of
  their grave's plot and of each plot that they held. Every plot is found by its number. A list may
  still be cut before it reaches them, and a name isn't searched for if it's `help` or a plot's
  number.
- **Neither a filler nor a booked funeral hides a plain death (2).** Such a person is published,
  unless their entry has `"dead": false` or a death in the future, or they hold a deed and have a
  death or burial before their birth where neither date is a filler.
- **Asking again finds them (8).** If a search is read as someone's name with their own date or
  plot, they're among its matches. If the whole query is also a plot's number, it gets that plot
  instead.
- **Lists have the right people, in order (2, 3).** A search finds exactly the published people who
  fit all the words, the dates and the plot of one of its readings, and a plot exactly those who are
  buried there or held it. No entry of the file is in a list twice. They're ordered by year of
  death, or else of burial, with the undated last and ties in the file's order, and a search puts
  exact names first. What counts as an exact name is only tested.
- **The server never picks for you (3).** A search gets one person's record only if nobody else
  matches. If several do, it gets their number, and a row for each of the first 50. With `?`, that
  number and those rows take in the near matches too.
- **A near match is never passed off as a match (9).** A search gets a record only of someone who
  matches it. Near matches are given just when nobody matches or the search ends in `?`, and only in
  a table below the line that says so. It has those who match, in their usual order, and then those
  who were counted as having one, two and three differences, each by year. No entry of the file is
  in it twice. Counting the differences, and so who is near, is only tested.
- **A cut list says so (4).** An answer has the notice, with the true total, exactly when a list has
  over 50 candidates, or over 200 interments, deed holders or deeds in a record. The count of deeds
  in a candidate's row is only tested.
- **Free places are never below 0 or above `places` (1, 10).** A plot's answer has the line exactly
  if the plot has `places`. Each interment there takes one, unless it's that of a deed holder who is
  treated as living. So it isn't proved that a place shown as free really is. The server finds
  exactly the plots with more interments than places, counting everyone's. Logging them is only
  tested.
- **One line gets one answer (6).** A connection's handler reads at most one line, and sends nothing
  but the answer to that line, at most once. It has sent it unless it fails, as it does when the
  client is cut off or leaves, or its query waits in a queue and gets no turn.
- **A file is used whole or not at all (7).** Once its JSON is decoded, it's accepted exactly if its
  plots have different numbers with a digit, and every person has a name with a word, a plot, no
  unknown plot and no repeated deed. Visitors are answered only from a file that was accepted.

## What's checked as it runs
A text's size and characters, and the range of a year or of `places`, are checked as the file is
read. If the checks on the file ever let through a person whose plot doesn't exist, asking for their
record would panic, which ends just that connection.

## What's only tested
These parts of reading a file and answering a query are tested, and not proved:

- The JSON and its dates are decoded, and a file that's cut off anywhere is refused.
- A name, a query or a plot's number is split into words and initials. Every letter is tried in both
  cases, every symbol beside a number, and every kind of space around a call for help.
- A query has the right readings. It's only proved that its plain words are always one of them.
- A person's differences from a search are compared with a plain model. Slips are compared with
  making every one that's possible.
- Punycode is tried on the RFC's samples and against an encoder.
- One person's record, row or entry has their own dates and plot, and an answer is plain text.
  Answers are compared with a plain model, on generated cemeteries and on one whose lists are cut.
- Adding `places` changes nothing but that one line (10). Answers with and without them are compared
  on generated cemeteries.
- An answer has at most 128 KB. That's tried with the longest texts and lists of 1,000.
- The connection closes. The log has the positions of doubtful entries and of those to correct, and
  neither a query nor a living person's name.

All of rule 5, that other clients don't keep a visitor waiting, is only tested too:

- Slow and overlong requests are cut off, with an error. On real sockets, an answer has to come
  within half a second behind a burst of 3,000 slow clients, when slow clients have every slot, even
  ones that keep sending after their line, and beside 200 that trickle at a server with 300,000
  people.
- Slow queries are sent to a queue. A plot or a narrow search has to be answered within half a
  second behind 100 queries that match everyone, or that are full of dates, numbers or punycode. The
  same goes for 50 searches for near matches, which mustn't hold up a broad match either. That's
  tried with 300,000 people, and by slow/million.stet with a million and 100 searches.
- Queries that don't go to a queue are quick. Their work is counted, for generated texts that are
  repeated to fill a query, and slow/short_queries.stet times a plot behind 400 such queries.
- Addresses take turns at broad searches. Behind 400 from one address that each match 300,000
  people, one from another address has to be answered while most of them still wait.
- A waiting search gives up its slot to a new client. A plot, the instructions and a narrow search
  have to come within half a second behind three times as many searches as slots, whose clients
  wait, half-close, hang up, reset or keep sending. None of those may be refused if they all fit.
  slow/floods.py keeps up floods of as many as 1,500 clients, from many addresses, among a million
  people.

That addresses also take turns at near matches was only measured by hand. Among a million people,
behind 100 contrived searches for them, another such search took 33 ms from a different address, and
5.4 seconds from the same one.
