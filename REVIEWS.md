# Reviews

## 2027-01-09, at 3f31a87
I found two small bugs, both in the arrows of the last minute, and no lost data, panic or wrong tally. Every example below was seen in the built program. "Flo (Spanish → English)" speaks Spanish and practices English, and a `*` marks a beginner's language. People were added in the order given, with empty tallies.

### What I tried
- The built program at 60 by 20 and 80 by 24: making, replacing and refusing requests, long and odd names, pasted text, odd values of `--minutes`, and freezes of 8 and 33 seconds.
- A tally that's empty, cut short, reached through a link, edited while in use, or 2,000 people long, and a folder that's removed during a round.
- 160,000 generated evenings of 4 to 9 people, with arrivals, departures and 1.2 million requests, compared with a search of every seating. Every request was met or explained, every round followed its arrows, and the wait was always shared. I also compared 390,000 requests in rooms of 11 to 16.
- Speed, in five mixes of languages. The slowest request took 0.8 seconds with 100 people, and 5 seconds with 200.

### Bugs
1. **A request in the last minute can break up another announced pair needlessly.**
   - **Input:** Al (speaks English), Bo (English → French), Cy (English → Spanish), Di (Polish → Spanish), Ed (English → Polish) and Flo (Spanish → English) start round 1. Press `>` twice. The arrows send Bo, Cy and Flo to table 1, Di and Ed to table 2, and Al to the host. Ask for Al with Flo.
   - **Right answer:** Di and Ed keep table 2, and Al takes Bo's or Cy's seat beside Flo. That has as many tables and seats, and still seats Ed, who waited. NOTES.md says that such a request "keeps the other announced pairs where it can".
   - **What it did:** it sent Al, Ed and Flo to table 2, Cy and Di to table 1, and Bo to the host. Cy and Di have just spent round 1 together, and Ed loses the round of Polish that he was shown.
   - An announced pair that had neither of the two was split like this for about 1 in 700 last-minute requests that were met, in generated rooms with mixed languages.
2. **A long name pushes that person's next table off the wall.**
   - **Input:** at 60 by 20, María del Carmen Fernández García, Al and Ana (Portuguese → Spanish), and Ben, Bo and Rui (Spanish → Portuguese), start round 1. Press `>` twice.
   - **Right answer:** María has an arrow and a table number, even if her name has to be cut short. README.md says that the wall "shows everyone their next table for the last minute", and the screen has to work at 60 by 20.
   - **What it did:** her line is `Table 1   PORTUGUESE  [a]María del Carmen Fernández García …`, and her next table is shown nowhere. The other five have their arrows.

### For the owner to decide
README.md or NOTES.md allows each of these, but they could hurt a guest.
1. **Should a request be able to rescue someone whom sharing the wait keeps from practicing?** Take the example in NOTES.md: Ana (Spanish → English), Ben, Bo and Bea (English → Spanish\*) and Vi (speaks English). The wall says "No practice yet: Bea", but the host can't mend that by asking for Ana with Bea. In round 1 the request is met with Vi as their third, so the table only uses English. In round 2 it's refused, since "Ben waited last round and is due a seat". This bears on the open question in NOTES.md.
2. **Should replacing an early request in the last minute keep the other arrows?** Abe, Ada, Al and Ana (Spanish → English) and Bea, Ben, Bill and Bo (the reverse) start round 1, and the host asks for Abe with Ada. Once the arrows are up, the host asks for Abe with Bea. All four announced pairs change, though Al with Ben and Bill with Bo could have stayed.
3. **Is a rare missed seat acceptable in a small room?** Take Al (French → English, Polish\*), Bo (Spanish → Polish), Cy (English → French\*, Spanish), Di (speaks Polish), Ed (speaks Spanish) and Flo (French → Polish\*). Ed starts with the host, though Al, Di and Flo in Polish, and Bo, Cy and Ed in Spanish, would seat all six. A seat was missed in 28 of 680,000 generated rounds.
4. **Is a rare refusal with an untrue reason acceptable?** Take P0 (practices Polish, Spanish\*, Thai), P1 (Thai → Polish\*), P2 (Polish → French\*, Thai), P3 (Polish → Thai\*), P4 (speaks Spanish), P5 (Spanish → English), P6 and P7 (speak Polish), P8 (Thai → Polish) and P9 (English → Polish\*, Thai). Before round 1, P5 with P9 is refused "because someone else would lose their seat". But those two, P0 with P4, P1 with P2 and P3, and P6 with P7 and P8 would seat all ten at as many tables. About 1 request in 8,000 was needlessly refused in rooms of 11 to 16.
5. **Should an edit to tally.json during a pause be noticed?** README.md says to delete someone's entry "while the clock isn't running", which a host may take to mean paused. I deleted an entry during a pause, and the next save put it back with no warning. It only works once the program has ended.

## 2027-01-09, a second look, at 116a6a7
I looked where the review above didn't, mostly at fairness over many weeks. I found one new bug there, and no lost data, panic or miscounted time. The code hasn't changed, so the two bugs above are still open.

### What I tried
- Generated seasons, through a driver that isn't committed: 1,500 rooms of 3 to 12 regulars for 8 weeks, and 300 Spanish and English clubs for 30 weeks, with absences, late arrivals and early departures. In those clubs, nobody ended more than about half an hour from even.
- 30,000 arrivals, departures and unchanged forms in the last minute, compared with a search of every seating. None split an announced pair needlessly, or renumbered a table that stayed together.
- In the built program: all 62 keys with the list open, a 63rd guest, typing ahead through forms, resizing from 1 by 1 to 400 by 120, Space during a freeze, Ctrl-Z followed by `fg`, `bg` or `kill`, closing the terminal, odd folders, pipes, and a save that fails and then recovers.
- A long history, of 400 people and 29,000 meetings, with 62 of them here. Checking them all in took half a second.

### Bugs
1. **Of two people who are alike, the one who is further ahead can get more practice every week, so the gap grows and is never repaired.**
   - **Input:** add Ana and Al (Spanish → English), Ben and Bo (English → Spanish), and Vi (speaks English), in that order. All five stay for six rounds of 12 minutes, each week, with one tally. The host ends each evening in the last second of round 6.
   - **Right answer:** week 1 gives Al 60 minutes of practice and Ana 48, so later weeks should favor Ana until they're about level. The two have the same languages, so trading their seats for an evening would do it, with the same tables and no more repeats in that evening. SPEC.md favors "people who have had little practice", and has the tally carry "any unfairness over to be repaired next week".
   - **What it did:** Al got 66 minutes to Ana's 42 in week 2, and 60 to her 42 in every week after that. In rounds 4 and 5 of week 3, Ana helps for the whole round to repay her debt, while Al, who is three times as far ahead, practices throughout.

     | After week | Ana has practiced | Al has practiced | Ana is ahead by | Al is ahead by |
     |-|-|-|-|-|
     | 1 | 48 | 60 | 24 | 48 |
     | 2 | 90 | 126 | 36 | 108 |
     | 3 | 132 | 186 | 48 | 156 |
     | 10 | 426 | 606 | 132 | 492 |

   - I ran all ten evenings in the built program, in real time and side by side. Each but the first started from the driver's tally, which matched what the built program saved for the week before.
   - In the driver, this room's gap after ten weeks is 280 minutes with four rounds of 20. With five to eight rounds of 12 at random, it was over an hour in 7 of 20 seasons. Two people who were alike ended more than an hour apart in 15 of the 1,500 rooms.
2. **Bug 2 above also hits ordinary names, at every table, if one language has a long name.** At 60 by 20, take Christopher Williams (American Sign Language → Spanish) and Ben (the reverse), with six others who trade Spanish and English. In the last minute, his line ends `[a]Christopher Williams →…`, with no table number. Guadalupe Hernández Ruiz, at a Spanish table, loses her arrow too. Both should be shown their next table.

### For the owner to decide
1. **Should someone who practices two languages get both?** Ana (Spanish, French → English) and Ben (English → Spanish, French) get English and Spanish in every round, and never French. That held for 18 rounds over three evenings in the built program, and for ten weeks in the driver. The tally doesn't go by language, so nothing tells the host.
2. **Should "Not here" turn its pages, as the tables do?** At 60 by 20, with 26 regulars and nobody checked in, it stops at Quinn with `…`, though four rows above it are empty. The last nine in the alphabet can only find their keys in the `=` list.
