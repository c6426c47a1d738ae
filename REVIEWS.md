# Reviews

## 2027-01-09, at 3f31a87
I found two small bugs, both in the arrows of the last minute, and no lost data, panic or wrong tally. Every example below was seen in the built program. "Flo (Spanish → English)" speaks Spanish and practices English, and a `*` marks a beginner's language. People were added in the order given, with empty tallies.

### What I tried
- The built program at 60 by 20 and 80 by 24: making, replacing and refusing requests, long and odd names, pasted text, odd values of `--minutes`, and freezes of 8 and 33 seconds.
- A tally that's empty, cut short, reached through a link, edited while in use, or 2,000 people long, and a folder that's removed during a round.
- 160,000 generated evenings of 4 to 9 people, with arrivals, departures and 1.2 million requests, compared with a search of every seating. Every request was met or explained, every round followed its arrows, and the wait was always shared. I also compared 390,000 requests in rooms of 11 to 16.
- Speed, in five mixes of languages. The slowest request took 0.8 seconds with 100 people, and 5 seconds with 200.

### Bugs
1. **A request in the last minute can break up another announced pair needlessly.**
   - **Input:** Al (speaks English), Bo (English → French), Cy (English → Spanish), Di (Polish → Spanish), Ed (English → Polish) and Flo (Spanish → English) start round 1. Press `>` twice. The arrows send Bo, Cy and Flo to table 1, Di and Ed to table 2, and Al to the host. Ask for Al with Flo.
   - **Right answer:** Di and Ed keep table 2, and Al takes Bo's or Cy's seat beside Flo. That has as many tables and seats, and still seats Ed, who waited. NOTES.md says that such a request "keeps the other announced pairs where it can".
   - **What it did:** it sent Al, Ed and Flo to table 2, Cy and Di to table 1, and Bo to the host. Cy and Di have just spent round 1 together, and Ed loses the round of Polish that he was shown.
   - An announced pair that had neither of the two was split like this for about 1 in 700 last-minute requests that were met, in generated rooms with mixed languages.
2. **A long name pushes that person's next table off the wall.**
   - **Input:** at 60 by 20, María del Carmen Fernández García, Al and Ana (Portuguese → Spanish), and Ben, Bo and Rui (Spanish → Portuguese), start round 1. Press `>` twice.
   - **Right answer:** María has an arrow and a table number, even if her name has to be cut short. README.md says that the wall "shows everyone their next table for the last minute", and the screen has to work at 60 by 20.
   - **What it did:** her line is `Table 1   PORTUGUESE  [a]María del Carmen Fernández García …`, and her next table is shown nowhere. The other five have their arrows.

### For the owner to decide
README.md or NOTES.md allows each of these, but they could hurt a guest.
1. **Should a request be able to rescue someone whom sharing the wait keeps from practicing?** Take the example in NOTES.md: Ana (Spanish → English), Ben, Bo and Bea (English → Spanish\*) and Vi (speaks English). The wall says "No practice yet: Bea", but the host can't mend that by asking for Ana with Bea. In round 1 the request is met with Vi as their third, so the table only uses English. In round 2 it's refused, since "Ben waited last round and is due a seat". This bears on the open question in NOTES.md.
2. **Should replacing an early request in the last minute keep the other arrows?** Abe, Ada, Al and Ana (Spanish → English) and Bea, Ben, Bill and Bo (the reverse) start round 1, and the host asks for Abe with Ada. Once the arrows are up, the host asks for Abe with Bea. All four announced pairs change, though Al with Ben and Bill with Bo could have stayed.
3. **Is a rare missed seat acceptable in a small room?** Take Al (French → English, Polish\*), Bo (Spanish → Polish), Cy (English → French\*, Spanish), Di (speaks Polish), Ed (speaks Spanish) and Flo (French → Polish\*). Ed starts with the host, though Al, Di and Flo in Polish, and Bo, Cy and Ed in Spanish, would seat all six. A seat was missed in 28 of 680,000 generated rounds.
4. **Is a rare refusal with an untrue reason acceptable?** Take P0 (practices Polish, Spanish\*, Thai), P1 (Thai → Polish\*), P2 (Polish → French\*, Thai), P3 (Polish → Thai\*), P4 (speaks Spanish), P5 (Spanish → English), P6 and P7 (speak Polish), P8 (Thai → Polish) and P9 (English → Polish\*, Thai). Before round 1, P5 with P9 is refused "because someone else would lose their seat". But those two, P0 with P4, P1 with P2 and P3, and P6 with P7 and P8 would seat all ten at as many tables. About 1 request in 8,000 was needlessly refused in rooms of 11 to 16.
5. **Should an edit to tally.json during a pause be noticed?** README.md says to delete someone's entry "while the clock isn't running", which a host may take to mean paused. I deleted an entry during a pause, and the next save put it back with no warning. It only works once the program has ended.
