# Language Table Round Clock

This is a wall clock for a language exchange evening, and it fills a terminal's screen. The host checks people in as they arrive, and the clock seats them in pairs and trios for timed rounds. It calls the change of language halfway through each round, and shows everyone their next table for the last minute. It favors fresh partners and people who have had little practice, and it keeps a tally so that this week's unfairness is repaired next week.

## Your first evening
Build the program and start it, in a terminal of 80 columns by 24 rows.

    stet build
    tmp/main

1. Add Ana, who speaks Spanish and practices English. Type `+`, `Ana`, Enter, `Spanish`, Enter, `English`, Enter, Enter. The last Enter leaves "Beginner in" empty.
2. Add Ben, who does the reverse. Type `+`, `Ben`, Enter, `English`, Enter, `Spanish`, Enter, Enter.
3. Press Space to start the clock.

Below the large digits, the wall now says this.

```
                   Round 1 · 6:00 NEW ROUND · FIND YOUR TABLE
╭ Table 1 ─────────────────────────────────────────────────────────────────────╮
│ ENGLISH then Spanish                                                         │
│ [a]Ana practices                                                             │
│ [b]Ben helps                                                                 │
╰──────────────────────────────────────────────────────────────────────────────╯
```

The two talk in English for six minutes, and then the bell rings for Spanish. Rounds follow each other until you press Esc and then Enter. Next week you only need to press `a` and `b` to check them in.

## Running an evening
Rounds last 12 minutes, and the tally is kept in the folder ./language-table. You can choose both, as in `tmp/main --minutes 20 --folder thursdays`.

| Key | What it does |
|-|-|
| `+` | Adds someone new, and checks them in. Put commas between their languages. A language under "Beginner in" is one that they can only practice with a speaker. |
| A letter or a digit | Checks a person in or out. Their key is shown beside their name, as in `[a]Ana`. If they're at a table, you're asked to confirm. |
| Space | Starts, pauses or resumes the clock. |
| `>` | Skips ahead to the switch, then to the last minute, and then to the next round. |
| `=` | Lists everyone, with their tally and their practice tonight. There, Enter checks someone in or out, and `*` changes their details. |
| `&`, in that list | Asks for two people to sit together next round, when you press it on one and then on the other. That replaces any earlier request, and pressing it twice on one person cancels the request. |
| Esc, then Enter | Ends the evening. |

Anyone who can't be given a table sits with you. If a request is refused or dropped, the wall says why until your next key. A request is used up when its round starts. [NOTES.md](NOTES.md) has the rules for who sits where.

## Limits that a host should know
- Seating people comes before taking turns, so in a very small room someone may help all evening. The line "No practice yet" names anyone who is missing out, so that you can step in.
- With more than ten people here, the clock can now and then miss a seat that takes several trios, or refuse a request that could have been met.
- The screen has to be at least 60 columns by 20 rows.
- There are 62 check-in keys. After that, an arrival takes the key of the absent person who has gone longest without a table, and you check in anyone without one from the list.
- The tally is saved in the folder's tally.json every five seconds, and at the end. Who is here and any request aren't saved, so check people in again after a restart.
- To forget someone, delete their entry from tally.json once the program has ended. A pause isn't enough, since the next save puts the entry back.
- The program won't start if the tally is damaged, or if another clock is using it. If a save fails, the evening goes on with a warning, and a tally that's still unsaved at the end is printed.
- If the computer freezes or sleeps for more than 30 seconds, that time isn't counted, and the clock carries on from where it stood. A shorter freeze counts as talk, but Ctrl-Z always stops the clock.

## What's proved
The proofs cover the seating, the clock and the tally inside the program. The numbers below are those of the rules in NOTES.md, and `stet prove --list-claims` lists the claims themselves.

- **Everyone here has one place (1),** now and in the next round's tables, and nobody who has left has one. Only a check-in or a check-out changes who is here.
- **A table only uses languages that everyone there lists (2).** When it opens, someone there is practicing each of them.
- **Nothing is broken up (3).** An arrival or a change of details never changes an open table or the clock, and a check-out leaves the other tables alone.
- **Time is counted as it's spent (5),** within each round and only while the clock runs. If a saved tally is accepted at the next start, everyone's times come back.
- **Pairs and trios take turns (6 and 9),** at a table that opens before the switch, going by their details and tally at that moment. Each of a pair who could practice gets a half, or what's left of it. If a trio switches, the second half goes to someone who helped in the first, if any of them could practice there. If it doesn't, everyone who could practice there does. The only exception is for someone who is repaying a debt.
- **A freeze of more than 30 seconds changes neither the clock nor the tally (8).**
- **A beginner has a speaker (10)** at every table that's announced, opens, or carries on after someone leaves it. A mark that's added later can still leave an open table without one.
- **The wait is shared (11).** Nobody starts two rounds running with the host when a simple swap would seat them.
- **A request is met, or else it's refused or dropped with a reason (12),** unless the host cancels or replaces it. It doesn't change the open tables, the clock or the tally (13).
- **Moving the clock on, and planning the next round as it does so, can't crash the program.** That leaves out the graph library that finds pairs, the depth of the searches, and some arithmetic on round and table numbers.

## What's only tested
The proofs would allow a planner that left everyone with the host and refused every request. So how good the seating is rests on examples, generated rooms and simulated seasons.

- **A round has as many tables and seats as it can (4).** In generated rooms of up to ten, it's compared with a search of every seating. In a one-off trial, the method for larger rooms missed a seat in about 1 room in 1,000, where a few people spoke several languages for many beginners.
- **A request costs no table or seat, and isn't refused needlessly,** which is compared with such a search in rooms of up to eight. Tests also check that its reason is true, that it moves few people in the last minute, and that it has no say in tables that open later in the round.
- **Partners are fresh, scarce helpers are shared and debts are repaid (7).** The planner looks for a good seating, which may not be the best. In generated rooms of up to ten with no beginners, someone goes without practice only if their turn would cost a table or a seat.
- **Two who are alike stay about level (14),** in seasons of three to six rounds a week. Partners repeat somewhat more while a wide gap is being closed.
- **The finer choices follow NOTES.md.** They include which announced tables stand, who gives up a seat to share the wait, who goes without in a trio, and which of several equal languages comes up.
- **The wall shows everyone their place and their arrow (15),** on screens from 60 by 20 to 200 by 50, and names those who are missing out.
- **The keys, the form, the real time, the bell and saving work,** including after a signal, a power loss or a full disk. So do the instant between two rounds, and getting names, languages, marks, keys and meetings back from the file.
- **Planning ends soon, and nothing crashes at a key or while drawing or saving.** test/run.stet takes two rooms of 101 guests through the built program.

Run `stet prove` to check the proofs, and `stet test --scripts` to run the tests. [AGENTS.md](AGENTS.md) says where things are in the code.
