# Notes

## Rules that must always hold
1. Everyone who is here has exactly one place: a pair, a trio or the host's table. Nobody who has left has one.
2. Nobody is asked to use a language that they haven't listed.
3. A late arrival never breaks up a conversation in progress, and a change of details never alters an open table.
4. A round starts with as many tables as the languages allow. Whoever is left over joins a trio, even in an even room, and is with the host only if no pair can take them. With up to ten people here, no seating with as many tables has more seats, however many trios that takes.
5. The tally counts the time that each person really spent practicing and helping, and it's still there next week.
6. Two partners who can help each other, in languages that they may use, each get half the round. One gives up their half only to repay a debt: they're ahead by more than half a round, the other is owed more than half a round, and they've already practiced for half a round tonight.
7. Other things being equal, everyone gets a fresh partner, and a scarce helper goes to whoever has had less practice.
8. The tally never gains time from a stretch of more than 30 seconds in which the program wasn't running, whatever the cause. The clock carries on from where it stood. The stretch is measured from the last tick, and there are five a second, so one that's within 0.2 seconds of the limit may count as over it.
9. A trio takes turns as fairly as its languages allow. If it switches, the other half goes to someone who helped in the first, if the trio has a language that such a person practices. It repays a debt only if the terms of rule 6 hold for everyone who has something to practice there.
10. No table ever opens, or carries on after someone leaves it, with a beginner due to practice without a speaker.
11. Nobody starts two rounds running with the host when a simple swap would share the wait. That's when they could take the seat of someone who didn't start the last round there, leaving that table a language.
12. The two whom the host asked for share a table in the next round, or the host is told why not.
13. A request changes nothing in the round that's under way.
14. If two people are alike and come at the same times, the gap between their tallies doesn't keep growing from week to week. A first turn of the evening comes before leveling, so a gap can still grow for people who only stay two rounds.
15. In the last minute, on a screen of 60 by 20 or more, the wall shows everyone's key, arrow and whole destination, at a table or with the host, however long their name or their language is. If a name doesn't fit on its table's line, the language stops lining up with the others, and is then cut short with "…" if it has over half of the space. After that the name is cut short. Neither is cut to less than ten columns.

## What comes before what
Nothing comes before rules 1, 2, 3 and 10. Within those, each aim in this list gives way to the ones above it.

- **Tables (4).** A trio never replaces a possible pair.
- **Seats (4).** Nobody who matches is sent to the host so that someone else can practice. If Ana (speaks Spanish, practices English) and Ben (the reverse) are joined by Cy (practices English, has no Spanish), the trio only uses English. Likewise, two helpers who could help each other stay apart if each has a learner with nobody else.
- **Sharing the wait (11),** even if that keeps someone from ever practicing. Say that Ben, Bo and Bea speak English and are beginners in Ana's Spanish, and Vi only speaks English. If Ben and Bo start with Ana, then Bea and Vi both have to take their seats, and so on all evening. Vi has no Spanish, so Bea's trio only ever uses English.
- **The host's request (12).** Say that Ben and Bo are beginners in Ana's Spanish, and Lee and Liz are learners who aren't. Ana with Lee would leave one table in place of two, so it's refused. Or say that Ana has four beginners, and two of them started the last round with the host. Then she can't be asked for with either of the others.
- **Announced tables,** which are the next tables once the arrows show them. They're kept where they can be when someone comes or goes.
- **Turns.** Leveling never leaves more people without their first turn of the evening.
- **Leveling (14),** until the gap is a round narrower than when the program started. After that it goes on only where partners are no less fresh for it.
- **Fresh partners and debts (7),** which are weighed against each other.

Whatever someone misses because of this order, the tally carries what they're owed.

## Other rules

### People and languages
- Names have to differ by more than case. A language is spoken or practiced, not both, and can't be removed from someone whose table is using it. One that's added isn't used until the person's next table.
- A language under "Beginner in" counts as practiced, and is under Practices too when the form is reopened. A tally from before there were beginners opens with none.
- A beginner's mark can be added or removed at any time, even if that leaves an open table without a speaker. It counts at once for anyone with the host, and for the next tables, even once they're announced.
- The commas `,`, `，` (U+FF0C), `、` (U+3001) and `،` (U+060C) separate languages, in the form and inside an entry of tally.json, but not in a name. If the file has details that the form would refuse, the tally is refused as damaged, naming the person.
- A pair or a trio may use a language if they all list it, at least one of them is practicing it, and, if any of them is a beginner in it, one of them speaks it. People match if they have such a language, and the rules on tables, turns and debts go by those languages alone. So two beginners can share a speaker in a trio, though they couldn't make a pair.

### The languages at a table
- At the start of a round, the language that's needed more comes first. At a table that opens later, it gets the second half, which is then the longer. A table with only one suitable language doesn't switch.
- Every table switches with the room's bell. So at a pair that forms during the first half, the first turn is only what's left of that half, and a pair that forms after the switch has time for one turn.
- A trio uses a language that all three are learning only if it's needed more than practice with a speaker. Say that Ana and Ben trade Spanish and English, Cy speaks both, and all three are learning Thai. If Ana and Ben are owed more than Cy, the round is English and Spanish, and Cy waits for a later one.
- Languages serve a table equally if just the same people there practice them. Of those, it uses the one that these learners have practiced least since the program started, added together, and in a tie, the one that's listed first by whoever of the table was added first. If both halves go to the same learners, the other half has the next such language. This has no say in who sits where, in whose turn it is, or in a language that's kept from a trio.

### Coming and going
- A late arrival doesn't join a pair as its third until the next round. They sit with the host, or start a new table with someone else who is waiting.
- When someone leaves a trio, the other two carry on if they have a language that they may use, changing at once if they must. They keep the trio's languages where they can, but if one of them would then have no turn, that one gets the other half, at once if it has begun. Someone left alone, or with no language, joins the host, or anyone who is waiting and matches.
- People who share a table and stay together keep it, unless it's been announced for a table that stands. An announced pair that gains a third still stands, unless that third is one of the two who were asked for.
- If a round would have no tables, the clock stops until the host starts it again. While it can't start and a beginner is here, the screen says that a beginner needs a speaker.

### The wait and leveling
- The wait goes by who was with the host at the moment when the last round started, even if they've had a table or been away since, or the clock has stopped. Of the possible swaps, the one that's best by the other aims is made. The wait has no say in tables that open during a round, and is forgotten when the program ends.
- Two people are alike if they have the same languages and marks, even if they practice none. They're about level while their tallies are within three rounds of each other. If a round would leave them further apart, they trade seats where that narrows the gap, however far from even both are. The tally doesn't say who came when, so a newcomer is leveled with the regulars too.
- Of two who are alike and not level, the one who is owed more may start a round with the host in place of an even exchange, if the seat that they're then due is better.

### Requests
- A third joins the two if that's what it takes, as when both are beginners and need a speaker.
- A request is refused if it can't be met in the room as it is then, and any earlier one stands. It's judged again whenever the next tables are planned, and dropped if it can no longer be met. So until those are shown, only a check-out by one of the two drops it.
- A request that's made while the next tables are shown keeps the other announced pairs where it can. With up to ten people here, every announced table that has neither of the two stands, if the request can be met that way. Otherwise as many as can stay together, if need be with a third.
- Canceling or replacing such a request goes back to the tables from before it, and a replacement also keeps any later ones that don't clash with those. If the request was made before any were announced, canceling it plans them afresh, and replacing it keeps those on the wall as a first request would.
- `&` on someone who isn't here leaves the first pick as it was. Any other second `&` forgets it, and so does leaving the list, even for the form or to confirm a check-out. If the first pick has checked out by the second, the request is refused.

### The tally
- Someone is owed the time that they've helped, less the time that they've practiced. Learners with no speaker at their table help each other, so that time counts as both.
- Time with the host, in a pause, suspended by Ctrl-Z or skipped isn't counted, and nor is time at a table where a change of details has left nobody practicing. The host's table has no set language.

### The wall
- The next tables are shown for the last minute, or the last quarter of a round that's under four minutes.
- A card says "practices" or "helps" beside each name, or "chats" beside all of them while nobody there is practicing its current language. A beginner in that language has "beginner" in place of "practices". While the next tables are shown, their arrows take the place of those words.
- The clock shrinks to leave room for the tables. Tables or people with the host that still don't fit are shown in pages of five seconds.
- Once round 2 has started, a line above "Not here" says "No practice yet:". It names, in the list's order, everyone here who practices a language, has had no practice at all tonight, and has none to come at the table where the wall shows them. If they don't fit on one line, it ends as in "and 3 more", and a first name that's too long is cut short. With nobody to name, it isn't shown.
- Names that are too long for the line "Next round", or for the reason why a request was refused or dropped, are cut short.
- The tally list writes "(beginner)" after each language in which someone is one. If the selected person's languages are cut short, they're repeated below the list, on up to two lines. Its column "Tonight" has their minutes of practice since the program started.
