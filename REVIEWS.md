# Reviews

## 2027-01-06, of b8dfb19
No search got a wrong answer, and nothing panicked. Two promises about load don't hold.

### Bugs
1. **A flood of searches for near matches locks out other visitors (rule 9).**
   - Input: a million people in 400,000 plots, under `ulimit -n 1024`, which gives 704 slots. 800
     clients on 100 loopback addresses each send `john`, then ` 1950` 100 times, then ` ?`, and ask
     again once they're answered. A visitor on another address asks for the plot `A-1`, 50 times.
   - Right answer: the plot, each time. Rule 9 says that no form of query keeps other visitors
     waiting, and names near matches among a million people. The visitor does get it all 50 times
     if 1,500 clients on 200 addresses ask for a plot, or never finish their line.
   - What it did: `% Error: the server is busy. Try again later.`, all 50 times. With 800 clients on
     200 addresses that send a plain `Jon Smiht`, it was 23 times of 50. Under `ulimit -n 8192`
     (6,080 slots), with 7,000 clients and the long search, it was 49 of 50.
   - It takes more clients than slots, from many addresses. 600 clients did no harm, and nor did
     1,500 on 10 addresses, though 1,500 on 50 did.
2. **A million people can take more than README.md's "under 1 GB" (minor).**
   - Input: a file of 226 MB. Each of a million people has two or three names, three full dates and
     a plot of their own, with a location and `places`. Half hold a deed.
   - Right answer: under 1 GB, since an owner would choose a machine by that figure.
   - What it did: its peak (VmHWM) was 1,146,952 kB as it started, and it then kept 926,936 kB. With
     400,000 plots, the peak was 853,360 kB.

### For the owner to decide
README.md or NOTES.md allows each of these. They were seen on 2027-01-06.

1. **A full grave can be shown as having room.** A-1 has 2 places, and a husband is buried there.
   His widow holds the deed, has `"died": "2027-01-03"`, and has an interment there on 2027-01-09.
   The answer is `Free places: 1 of 2`, with no warning, where the ticket asks for 0. It's the same
   if her deed is to another plot, or if a holder was buried in 1951 and has 1981 for a birth by
   mistake. The log names the person as doubtful, but not the plot. This is NOTES.md's open
   question, and it reaches holders who have died, as well as living ones.
2. **Someone who has just died isn't found before their funeral.** With that death and burial and no
   deed, their name gets "No match", though their place is counted. NOTES.md says that this lasts
   until the server is restarted, on or after the day of the funeral.
3. **A living deed holder is shown if their entry looks like a death.** One who was born in 1960 is
   shown, with their birth, if their reserved grave is entered as an interment with no date, or
   dated `"2027"`. So is one with no birth and a `died` of `"1900"` or `"1904-01-01"`, which aren't
   among the four fillers. None of them is logged.
4. **A name and a plot can spell another plot.** With plots `12` and `Smith 12`, asking again for
   the Smith who is buried in 12 gets the other plot, against rule 8.
5. **Plots that differ only by an accent can't both be in the file.** `A-1` with `Å-1` is refused as
   a repeat, though Å is a letter of its own in Swedish.

### What was tried, and held
- `places` at and beyond its limits, and of every JSON type. Plots that are full, overfull by one
  and cut short, one with 100,000 interments, and 100,000 overfull plots, all of which were logged.
- Files that are cut short, doubled, replaced while in use, or reached by a link or a pipe, and ones
  with repeated or unknown fields, bad dates or control characters. No error named a person.
- 16,000 generated searches that end in `?`, against a separate model of README.md's rules for near
  matches, on ASCII names and dates. The people and their order were the same every time.
- 35 names in several scripts, without their accents, and again with their date and plot.
- Lines of 511 to 513 bytes, bad UTF-8, a half-closed connection and a client that trickles.
- Contrived long searches among a million people. The slowest took 0.23 seconds.
