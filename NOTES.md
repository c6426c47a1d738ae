# Notes

## Open questions
- **What counts as a match?** Here, people match if they all list a language that at least one of them is practicing. Two learners may practice together. Two people who only share a language that both speak don't match.
- **May an even room have trios?** Here it may, if the languages leave someone over, as with three people for Spanish and three for Japanese. A trio never replaces a possible pair.
- **May a late arrival join a pair as its third?** Here, not until the next round. They sit with the host, or start a new table with someone else who is waiting.

## Rules that must always hold
1. Everyone who is here has exactly one place: a pair, a trio or the host's table. Nobody who has left has one.
2. Nobody is asked to use a language that they haven't listed.
3. A late arrival never breaks up a conversation in progress.
4. A round starts with as many tables as the languages allow. The odd one out joins a trio, and is with the host only if no pair can take them.
5. The tally counts the time that I really spent practicing and helping, and it's still there next week.
6. If my partner and I can help each other, we each get half the round, unless I'm ahead on the tally and they're owed.
7. Other things being equal, I get a fresh partner, and a scarce helper goes to whoever has had less practice.
