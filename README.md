# Language Table Round Clock

This is a wall clock for a language exchange evening, and it fills a terminal's screen. The host checks people in as they arrive, and the clock seats them in pairs and trios for timed rounds. It calls the change of language halfway through each round, and shows everyone their next table for the last minute. It favors fresh partners and people who have had little practice, and it keeps a tally so that this week's unfairness is repaired next week.

## Your first evening
Build the program and start it, in a terminal of 80 columns by 24 rows.

    stet build
    tmp/main

1. Add Ana, who speaks Spanish and practices English. Type `+`, `Ana`, Enter, `Spanish`, Enter, `English`, Enter, Enter. The last Enter leaves "Beginner in" empty.
2. Add Ben, who does the reverse. Type `+`, `Ben`, Enter, `English`, Enter, `Spanish`, Enter, Enter.
3. Press Space to start the clock.

Below the large digits, the wall now says this.

```
                   Round 1 · 6:00 NEW ROUND · FIND YOUR TABLE
╭ Table 1 ─────────────────────────────────────────────────────────────────────╮
│ ENGLISH then Spanish                                                         │
│ [a]Ana practices                                                             │
│ [b]Ben helps                                                                 │
╰──────────────────────────────────────────────────────────────────────────────╯
```

The two talk in English for six minutes, and then the bell rings for Spanish. Rounds follow each other until you press Esc and then Enter. Next week you only need to press `a` and `b` to check them in.

## Running an evening
Rounds last 12 minutes, and the tally is kept in the folder ./language-table. You can choose both, as in `tmp/main --minutes 20 --folder thursdays`.

| Key | What it does |
|-|-|
| `+` | Adds someone new, and checks them in. Put commas between their languages. A language under "Beginner in" is one that they can only practice with a speaker. |
| A letter or a digit | Checks a person in or out. Their key is shown beside their name, as in `[a]Ana`. If they're at a table, you're asked to confirm. |
| Space | Starts, pauses or resumes the clock. |
| `>` | Skips ahead to the switch, then to the last minute, and then to the next round. |
| `=` | Lists everyone, with their tally and their practice tonight. There, Enter checks someone in or out, and `*` changes their details. |
| `&`, in that list | Asks for two people to sit together next round, when you press it on one and then on the other. That replaces any earlier request, and pressing it twice on one person cancels the request. |
| Esc, then Enter | Ends the evening. |

Anyone who can't be given a table sits with you. If a request is refused or dropped, the wall says why until your next key. A request is used up when its round starts. [NOTES.md](NOTES.md) has the rules for who sits where.

## Limits that a host should know
- Seating people comes before taking turns, so in a very small room someone may help all evening. The line "No practice yet" names anyone who is missing out, so that you can step in.
- With more than ten people here, the clock can now and then miss a seat that takes several trios, or refuse a request that could have been met.
- The screen has to be at least 60 columns by 20 rows.
- There are 62 check-in keys. After that, an arrival takes the key of the absent person who has gone longest without a table, and you check in anyone without one from the list.
- The tally is saved in the folder's tally.json every five seconds, and at the end. Who is here and any request aren't saved, so check people in again after a restart.
- To forget someone, delete their entry from tally.json once the program has ended. A pause isn't enough, since the next save puts the entry back.
- The program won't start if the tally is damaged, or if another clock is using it. If a save fails, the evening goes on with a warning, and a tally that's still unsaved at the end is printed.
- If the computer freezes or sleeps for more than 30 seconds, the clock waits for it. A shorter freeze counts as talk, but Ctrl-Z always stops the clock.

## What's proved
The numbers are those of the rules in NOTES.md. `stet prove --list-claims` lists the claims.

The proofs are about the seating, the clock and the tally inside the program. Their links to the outside are only tested: which key does what, getting people's details from the form and the file, reading the real time, and drawing the wall, with its arrows and messages.

- **One place each (1).** Everyone here is in one pair or trio, or with the host, and nobody who has left has a place. The same holds of the next round's tables. Only a check-in or a check-out changes who is here, and only for that person.
- **Listed languages (2).** Everyone at a table lists the languages that it uses, even after a change of details. When a table opens, someone there is practicing each of them.
- **A beginner has a speaker (10).** No table is announced, opens, or carries on after someone leaves it, in a language that has a beginner there and no speaker. Marking someone as a beginner later can still leave their open table without one.
- **The wait is shared (11).** Nobody starts two rounds running with the host, if they could take the seat of someone who didn't wait and that table would still have a language. That the swap costs no table or seat, and who gives up theirs, are only tested.
- **A request is met, or the host is told why not (12).** Unless the host cancels or replaces it, the two share a table in the next round, or the request is refused or dropped with a reason. A refusal leaves any earlier request and the next tables as they were. The proofs would allow refusing or dropping every request, so it's only tested that the reason is true.
- **A request leaves the round alone (13).** Making, replacing or canceling one changes nothing in the open tables, the clock or the tally. That it has no say in tables that open later in the round is only tested.
- **Nothing is broken up (3).** Checking someone in, adding someone or changing their details never changes an open table, or moves or stops the clock. New details change nobody else's. A check-out leaves the other tables as they were, and time passing changes no table before the round ends.
- **Time is counted as it's spent (5).** You're credited with practice while your table uses a language that you're learning. You're credited with help while someone else there is practicing, if you speak the language or nobody there does. The languages switch at halfway. Only the running clock changes anyone's times. Counting the instant in which one round ends and the next begins is only tested.
- **A long freeze isn't counted (8).** A freeze of more than 30 seconds changes neither the clock nor the tally. A shorter one within a running round is counted in full, unless it's by Ctrl-Z.
- **The times come back (5).** If a saved tally is accepted at the next start, it has as many people, in the same order, each with the same practice and help. The tally only starts afresh if there's no file. It's only tested that the tally gets saved and accepted, and that names, languages, beginners' marks, keys and meetings come back.
- **Each of a pair gets a turn (6).** If you could practice with your partner, one of the two halves is in a language that you're learning, unless you're repaying a debt. That also holds for two who are left of a trio. If the third leaves after the switch, and only one of the two had the first half, the other gets the rest on the same terms.
- **A trio takes turns (9).** If a trio switches, the second half goes to someone who helped in the first, if any such person has a language to practice there. If it doesn't switch, everyone who could practice there does, unless they're repaying a debt. With two halves for three people, one may still go without, and which one is only tested.
- **Planning the next round doesn't crash the clock, with some gaps.** Every table that's planned can be opened, and moving the clock on, through the last minute and into the next round, can't crash the program. That proof leaves out the graph library that finds pairs, the depth of its searches, and some arithmetic on round and table numbers. It's only tested that planning ends soon, and that nothing crashes at a key, or while drawing or saving.

In the two rules on turns, you're "repaying a debt" only if you're ahead by more than half a round, you've practiced for half a round tonight, and each learner at your table is owed more than half a round. Both rules are for tables that open before the switch, unless they say otherwise, and go by people's details and tally at that moment. At a table that opens late, a turn is only what's left of its half, which may be seconds.

## What's checked as it runs
Each table is still checked against rules 1 and 2 as it opens, though that's proved to pass. The graph library's matching is only used to choose among pairs that are known to be good. The people, keys and round numbers in tally.json are checked as they're read.

## What's only tested
- **As many tables and seats as can be (4).** The proofs would allow a planner that left everyone with the host. In generated rooms of up to ten, the start of each round is compared with a search of every seating, even after people have come, gone or been asked for in the last minute. In a larger room, where seating everyone takes several trios, the planner may miss a way to. Its method for those missed a seat in about 1 in 1,000 rooms of 6 to 22, in a one-off trial where a few people spoke several languages for many beginners.
- **Fresh partners and scarce helpers (7),** and repaid debts, by examples, generated rooms and simulated seasons. The planner looks for a good seating, which may not be the best.
- **Two who are alike stay about level (14),** in generated seasons of three to six rounds a week, and that this costs no table, seat or share of the wait, and leaves no more people without a first turn. In a one-off trial of 4,000 rooms for 40 weeks, a gap kept growing in three, all with two rounds a week, as rule 14 allows. Partners repeat somewhat more while a wide gap is being closed.
- **Nobody helps all evening needlessly.** In 2,000 generated rooms of up to ten with no beginners, someone goes without practice only if their turn would cost a table or a seat. That does happen, since a seat comes before a turn. In other rooms, sharing the wait can also cost someone every turn, as an example in NOTES.md shows.
- **A request costs no table or seat (4), and isn't refused needlessly.** With up to ten people here, every seating is tried before it's refused, and that's compared with a separate search in generated rooms of up to eight. In a larger room, the planner tries at most four tables for the two, and can miss a seating as above.
- **A request in the last minute moves few people.** In generated rooms of up to ten, the announced tables that have neither of the two stand whenever some seating allows it, and people who stay together keep their table unless it's for one that stands.
- **A second language comes up.** In generated evenings, each table opens with the least practiced of the languages that serve it equally. It's proved only that this choice doesn't change who practices in each half.
- **Announced tables stand** while unrelated people come and go, unless the new plan finds a seat that the last one missed, and a pair that forms mid-round gives its longer turn to whoever is owed more.
- **The screen.** On screens from 60 by 20 to 200 by 50, with the form or the tally list open too, everyone's name is found under their own place, and the help for the keys is shown. The word beside a name on a card says what the tally is counting for them, and whether they're a beginner.
- **The arrows (15).** With generated names and languages of up to 80 columns, everyone's key, arrow and destination are found in the last minute, and whatever is cut short keeps ten columns.
- **The request on the wall.** Its line, the first pick and the reasons all fit at 60 by 20.
- **Who is missing out.** "No practice yet" names just the learners who would end the round with none, and the list shows tonight's minutes and the beginners' marks.
- The keys, the bell and saving, including after a signal, a power loss or a full disk. test/run.stet takes 101 guests through the built program, and then 101 more, of whom 90 are beginners, with a request in each room.
