# Reviews

## 2027-01-06, of b8dfb19
No search got a wrong answer, and nothing panicked. Two promises about load don't hold.

### Bugs
1. **A flood of searches for near matches locks out other visitors (rule 9).**
   - Input: a million people in 400,000 plots, under `ulimit -n 1024`, which gives 704 slots. 800
     clients on 100 loopback addresses each send `john`, then ` 1950` 100 times, then ` ?`, and ask
     again once they're answered. A visitor on another address asks for the plot `A-1`, 50 times.
   - Right answer: the plot, each time. Rule 9 says that no form of query keeps other visitors
     waiting, and names near matches among a million people. The visitor does get it all 50 times
     if 1,500 clients on 200 addresses ask for a plot, or never finish their line.
   - What it did: `% Error: the server is busy. Try again later.`, all 50 times. With 800 clients on
     200 addresses that send a plain `Jon Smiht`, it was 23 times of 50. Under `ulimit -n 8192`
     (6,080 slots), with 7,000 clients and the long search, it was 49 of 50.
   - It takes more clients than slots, from many addresses. 600 clients did no harm, and nor did
     1,500 on 10 addresses, though 1,500 on 50 did.
2. **A million people can take more than README.md's "under 1 GB" (minor).**
   - Input: a file of 226 MB. Each of a million people has two or three names, three full dates and
     a plot of their own, with a location and `places`. Half hold a deed.
   - Right answer: under 1 GB, since an owner would choose a machine by that figure.
   - What it did: its peak (VmHWM) was 1,146,952 kB as it started, and it then kept 926,936 kB. With
     400,000 plots, the peak was 853,360 kB.

### For the owner to decide
README.md or NOTES.md allows each of these. They were seen on 2027-01-06.

1. **A full grave can be shown as having room.** A-1 has 2 places, and a husband is buried there.
   His widow holds the deed, has `"died": "2027-01-03"`, and has an interment there on 2027-01-09.
   The answer is `Free places: 1 of 2`, with no warning, where the ticket asks for 0. It's the same
   if her deed is to another plot, or if a holder was buried in 1951 and has 1981 for a birth by
   mistake. The log names the person as doubtful, but not the plot. This is NOTES.md's open
   question, and it reaches holders who have died, as well as living ones.
2. **Someone who has just died isn't found before their funeral.** With that death and burial and no
   deed, their name gets "No match", though their place is counted. NOTES.md says that this lasts
   until the server is restarted, on or after the day of the funeral.
3. **A living deed holder is shown if their entry looks like a death.** One who was born in 1960 is
   shown, with their birth, if their reserved grave is entered as an interment with no date, or
   dated `"2027"`. So is one with no birth and a `died` of `"1900"` or `"1904-01-01"`, which aren't
   among the four fillers. None of them is logged.
4. **A name and a plot can spell another plot.** With plots `12` and `Smith 12`, asking again for
   the Smith who is buried in 12 gets the other plot, against rule 8.
5. **Plots that differ only by an accent can't both be in the file.** `A-1` with `Å-1` is refused as
   a repeat, though Å is a letter of its own in Swedish.

### What was tried, and held
- `places` at and beyond its limits, and of every JSON type. Plots that are full, overfull by one
  and cut short, one with 100,000 interments, and 100,000 overfull plots, all of which were logged.
- Files that are cut short, doubled, replaced while in use, or reached by a link or a pipe, and ones
  with repeated or unknown fields, bad dates or control characters. No error named a person.
- 16,000 generated searches that end in `?`, against a separate model of README.md's rules for near
  matches, on ASCII names and dates. The people and their order were the same every time.
- 35 names in several scripts, without their accents, and again with their date and plot.
- Lines of 511 to 513 bytes, bad UTF-8, a half-closed connection and a client that trickles.
- Contrived long searches among a million people. The slowest took 0.23 seconds.

## 2027-01-06, a second review, of 60230d5
This looked where the review above didn't. Nothing panicked, and no living holder left a trace.

### Bugs
1. **Twenty clients that hang up lock out other visitors (rule 9).** It's the harm of bug 1 above,
   but it doesn't take more clients than slots, and plain broad searches do a little of it too.
   - Input: a million people in 400,000 plots, under `ulimit -n 1024`, which gives 704 slots. 20
     clients on 20 loopback addresses each send `john`, then ` 1950` 100 times, then ` ?`. Each
     closes its connection without reading, and does it again 40 ms later. After 8 seconds, a
     visitor on another address asks for the plot `A-1`, 50 times.
   - Right answer: the plot, each time, by rule 9. The visitor does get it all 50 times if the same
     clients wait for their answers, or ask for a plot and hang up.
   - What it did: `% Error: the server is busy. Try again later.`, 39 times of 50, and 41 in a
     second run. Once the clients had all gone, the server went on working for 29 seconds. With a
     plain `Jon Smiht` every 10 ms, it was 31 of 50. From 10 addresses, the visitor always got in.
   - With no near matches at all, 800 clients on 100 addresses that send `j` and wait for the answer
     got the visitor refused 3 times of 50, in both of two runs. If they ask for a plot, it's never.
2. **The initial Æ doesn't find a name that begins with it.**
   - Input: Ægir Hansen and Øyvind Berg are buried here. The search is `Æ. Hansen`.
   - Right answer: his record, as `Ø. Berg` gets Øyvind's. README.md says that a search finds "those
     whose names have all of these words or initials", and Æ is one letter in Icelandic and Danish.
   - What it did: "No match", with no near match, even for `Æ. Hansen?`. So did `Œ. Roy` for Œdipe
     Roy, and `Ĳ Bakker` for Ĳsbrand Bakker. `A Hansen` does find him.
   - The reverse fails too. With `Æ. Holm` in the file, `Ægir Holm` gets "No match", where
     README.md's fourth kind of difference makes them near. `Øyvind Lund` does get `Ø. Lund`.
3. **A space that isn't ASCII spoils a call for help (minor).**
   - Input: `help` with a no-break space (U+00A0) before or after it, `?` with one after it, or a
     line that has only an ideographic space (U+3000).
   - Right answer: the instructions, as `help` and a tab gets. NOTES.md says that any of Unicode's
     white space counts as a space in a query.
   - What it did: it searched. `help` listed Kelp Jones as a near match, and the other two got "No
     match".

### For the owner to decide
README.md or NOTES.md allows each of these.

1. **A filler in one date hides someone whose death is plainly recorded.** Each of these is left out
   of their plot's answer, and logged as doubtful:
   - No deed, born 1920, died 1985-03-02, and the filler 1900-01-01 for the burial's date.
   - No deed, born 1920, buried 1985-03-06, `"dead": true`, and that filler for `died`.
   - A deed, died 1955-03-02, buried 1955-03-06, `"dead": true`, and the filler 1970-01-01 for
     `born`. An office that writes this filler loses every holder who died before 1970 and whose
     birth isn't known.
2. **A plot that doesn't exist can get a stranger's record.** With no plot A-1944, `A-1944` gets the
   record of Ann Lee, who died in 1944 and is buried in B-1. So does `Lee A-1944`. Nothing says that
   there's no such plot. It can happen wherever plots have four digits.
3. **A deed holder with a birth in the future can be shown, and isn't logged.** One with
   `"born": "2060"` is shown if they have an undated interment, or `"dead": true`. That follows
   README.md's rule, but NOTES.md reads as if such a birth always hides a holder.
4. **A mark of writing direction refuses the whole file.** A Hebrew name that begins with an unseen
   U+200F, as pasted text can, is taken to have a control character. The error gives its position.

### What was tried, and held
- 13,554 searches for a person by their name, date and plot, with and without `?`, in 30 cemeteries
  with odd ones such as `Unknown 1980-03`, `12½`, `№ 9` and `أ-١٥`. Each listed that name and grave.
  No answer changed when living holders with the same names and plots were added.
- Names with joiners, soft hyphens, vowel points or private characters, and ones that look like an
  HTTP request. Plots in Arabic, Devanagari and Thai digits. Dates in other forms were refused.
- A file with a byte order mark and nobody in it, an indented one of 372 MB, and 20 holders with
  100,000 deeds each, whose answers took under 50 ms. A log that wasn't read for 7 seconds still had
  all 100,000 doubtful entries.
- An answer of 104 KB came whole to a client that took 15 seconds to read it, to one that had
  half-closed, and to ones that sent a second line.
- On one core, behind 50 long searches for near matches, a plot or a match took 20 ms at most. One
  address that floods and hangs up kept nobody else out. SIGTERM in a flood ended it in under 4
  seconds, with 0.
