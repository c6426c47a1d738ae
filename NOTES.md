# Notes

## Open questions
- **Should a trio use a language that all three are learning, if that gives the third a turn?** Here, only if it's needed more than practice with a speaker. Say that Ana and Ben trade Spanish and English, Cy speaks both, and all three are learning Thai. If Ana and Ben are owed more than Cy, the round is English and Spanish, and Cy waits for a later one, though English and Thai would give all three a turn. That meets both parts of rule 9.

## Rules that must always hold
1. Everyone who is here has exactly one place: a pair, a trio or the host's table. Nobody who has left has one.
2. Nobody is asked to use a language that they haven't listed.
3. A late arrival never breaks up a conversation in progress.
4. A round starts with as many tables as the languages allow. The odd one out joins a trio, and is with the host only if no pair can take them.
5. The tally counts the time that I really spent practicing and helping, and it's still there next week.
6. If my partner and I can help each other, we each get half the round, unless I'm ahead on the tally, they're owed, and I've already had a turn tonight.
7. Other things being equal, I get a fresh partner, and a scarce helper goes to whoever has had less practice.
8. The tally never gains time from a stretch of more than 30 seconds in which the program wasn't running, whatever the cause. The clock carries on from where it stood.
9. A trio takes turns as fairly as its languages allow. If it switches, the other half goes to someone who helped in the first, if the trio has a language that such a person practices. Nobody in it gives up their half to repay a debt before they've had a turn tonight.

## Other rules
- People match if they all list a language that at least one of them is practicing. Two learners may practice together. Two people who only share a language that both speak don't match.
- A seat comes before a turn. People who match are never sent to the host so that someone else can practice, and the tally carries the debt. If Ana (speaks Spanish, practices English) and Ben (the reverse) are joined by Cy (practices English, has no Spanish), the trio only uses English. Likewise, two helpers who could help each other stay apart if each has a learner with nobody else.
- An even room has trios if the languages leave someone over, as with three people for Spanish and three for Japanese. A trio never replaces a possible pair.
- A late arrival doesn't join a pair as its third until the next round. They sit with the host, or start a new table with someone else who is waiting.
- Every table switches with the room's bell. So at a pair that forms during the first half, the first turn is only what's left of that half, and a pair that forms after the switch has time for one turn. The tally carries the difference.
- A change of details doesn't alter a table's languages in the middle of a round, since rule 3 comes before rule 6. A language that's added then isn't used until the person's next table.
- Someone is owed the time that they've helped, less the time that they've practiced. Learners with no speaker at their table help each other, so that time counts as both.
- Time with the host, in a pause, suspended by Ctrl-Z or skipped isn't counted, and nor is time at a table where a change of details has left nobody practicing. The host's table has no set language.
- A freeze is measured from the clock's last tick, and there are five a second. So one that's within 0.2 seconds of the limit in rule 8 may count as over it.
- A whole round goes to one side only if they're owed, and the other is ahead, by more than half a round. In a trio, that's asked of everyone who has something to practice there. A table with only one suitable language doesn't switch either.
- At the start of a round, the language that's needed more comes first. At a table that opens later, it gets the second half, which is then the longer.
- When someone leaves a trio, the other two carry on if they have a language. They keep the trio's languages where they can, but if one of them would then have no turn, that one gets the other half, at once if it has begun. Someone left alone joins the host, or anyone who is waiting and matches.
- Checking out someone who is at a table has to be confirmed.
- The next tables are shown for the last minute, or the last quarter of a round that's under four minutes. If someone comes or goes then, announced pairs are kept where they can be.
- A card says "practices" or "helps" beside each name, or "chats" beside all of them while nobody there is practicing its current language. While the next tables are shown, their arrows take the place of those words.
- If a round would have no tables, the clock stops until the host starts it again.
- The clock shrinks to leave room for the tables. Tables or people with the host that still don't fit are shown in pages of five seconds.
- Names have to differ by more than case. A language is spoken or practiced, not both, and can't be removed from someone whose table is using it.
- The commas `,`, `，` (U+FF0C), `、` (U+3001) and `،` (U+060C) separate languages, in the form and inside an entry of tally.json, but not in a name. If that leaves details in the file that the form would refuse, the tally is refused as damaged, naming the person.
- There are 62 check-in keys. After that, an arrival takes the key of the absent person who has gone longest without a table, and anyone without one is checked in from the list.
- Who is present isn't saved, so the host checks people in again after a restart.
- A damaged tally, or one that another clock is using, stops the program from starting. If a save fails, the evening goes on with a warning, and a tally that's still unsaved at the end is printed.
