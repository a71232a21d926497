# Burial Plot Whois Server

A WHOIS server (RFC 3912) for a cemetery. A visitor sends a name or a plot number, and is told who
is buried where, and when. A deed holder who isn't recorded as dead never appears.

    stet build
    tmp/main --listen 127.0.0.1:4343 --records sample/elm-hill.json

Ask it with any WHOIS client (whose usual port is 43), or from bash:

    $ exec 3<>/dev/tcp/127.0.0.1/4343; printf 'smith\r\n' >&3; cat <&3
    % Elm Hill Cemetery

    % 3 people match. Ask again with a plot number, a fuller name or a year.

    Name                      Born        Died        Buried      Plot  Deeds
    John Albert Smith         1930        1944        unknown     A-13  -
    John Smith                1901-07-14  1980-03-02  1980-03-06  A-12  A-12, A-13
    Mary Smith (née O'Brien)  1903-05     1991-11-20  1991-11-25  A-12  -

## Queries
| Send | To get |
|-|-|
| `A-12`, `a12` or `A 12` | The plot, its interments and its dead deed holders, up to 200 of each |
| `John Smith`, `smith, j` or `obrien` | Those whose names have all of these words or initials, in any order |
| `John Smith 1980` | Only those who were also born, died or were buried in that year |
| `help`, `?` or an empty line | Instructions |

Case, accents and apostrophes don't matter. One match gets the person's record, and several get a
list of up to 50, with exact names first. A list that's cut short says so, and gives the total.

Queries and answers are in UTF-8. A query may have 512 bytes. A client has 10 seconds to begin it
and 10 more to finish it, and is dropped if it then reads nothing for 10 seconds.

## The cemetery's file
It's JSON, and sample/elm-hill.json is an example. The server reads it once, so restart it after a
change. If the file has a mistake, the server says where, and exits with 2.

| Object | Fields (`?` is optional) |
|-|-|
| the file | `cemetery` (its name), `plots`, `people` |
| a plot | `number`, which needs a digit, and `location?` |
| a person | `name`, `born?`, `died?`, `dead?` (true or false), `interment?`, `deeds?` (plot numbers) |
| an interment | `plot`, `date?` |

Each person has one entry, with an interment, deeds or both. An interment is a burial that has taken
place, and not a reservation. Put a former name in `name`, so that it's found too. A text may have
200 bytes. A date is `"1980"`, `"1980-03"` or `"1980-03-02"`. Leave out one that isn't known.

A person is **recorded as dead** by `died`, by an `interment`, or by `"dead": true`. But they're
treated as living if the entry also has `"dead": false`, or a death or burial that's in the future
or before their birth. The server logs the positions of such entries as it starts.

With a million people, it starts in about 6 seconds and uses under 1 GB, and the slowest search
that was tried took 30 ms.

## What's proved
The proofs begin after the file has been parsed, and cover the calls that return.
- If a person's entry has no sign of death, or has `"dead": false`, then removing it changes no byte
  of the answer to any query.
- Nobody is published whose year of death is still to come. Everyone with a sign of death, and without
  `"dead": false`, is published if any dates of death and burial are in years after their birth's
  and before this one.
- A name search counts exactly the published people who have all of the query's terms. It picks only
  such people, as many as there are up to 50, and misses none if there are no more than that.
- A connection's handler sends at most one answer, which is the text that the answering function
  returned.

## What's only tested
- Reading and checking the file, and the other comparisons of dates.
- How a name or a query becomes terms, finding a plot and its people, and the order of a list.
- The wording of answers, including the choice between a record and a list, and the notice that a
  list was cut short. Answers are compared with a plain model, on generated cemeteries.
- Cutting off slow and overlong requests while others are served, on a simulated network, and on
  real sockets with 300,000 people.
