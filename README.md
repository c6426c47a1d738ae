# Language Table Round Clock

A wall clock for a language exchange evening, in a full-screen terminal. It pairs whoever is here, calls the language switch halfway through each round, and shows everyone their next table for the last minute. It favors fresh partners and people who have had little practice, and keeps a tally so that this week's unfairness is repaired next week. Of two people with the same languages, the one who is owed more gets the better seat until they're about level, however far from even both are.

With up to ten people here, a round starts with as many tables as any seating has, and then as many seats. With more than ten, the planner can now and then miss a seat that takes several trios.

A seat comes before a turn: nobody who matches is sent to the host so that someone else can practice. In a very small room, someone may therefore help all evening. The tally carries what they're owed.

Where several languages would serve a table's learners equally, it uses the one that they've practiced least tonight.

Someone who is marked as a beginner in a language is only seated in it with a speaker, and two beginners may share one. Whoever started a round with the host is given a seat in the next, if they can simply take that of someone who didn't. That too comes before turns. From round 2 on, the line "No practice yet" names anyone who is missing out, so that the host can step in.

The host can ask for two people to sit together in the next round. That comes before fresh partners and debts, and a third may join them. It gives way if they have no language that they may use, if it would cost a table or a seat, or if it would keep the wait from being shared. Whenever a request is refused or dropped, the screen says why until the next key. A request is used up when its round starts, and isn't saved.

    stet build
    tmp/main                                  # rounds of 12 minutes, with the tally in ./language-table
    tmp/main --minutes 20 --folder thursdays

| Key | What it does |
|-|-|
| `+` | Adds someone new, with the languages that they speak, practice and are a beginner in, and checks them in |
| A letter or a digit | Checks a person in or out. Their key is shown beside their name, as in `[a]Ana` |
| Space | Starts, pauses or resumes the clock. Rounds follow each other by themselves |
| `>` | Skips ahead to the switch, then to the last minute, then to the next round |
| `=` | Lists everyone, their tally and their practice tonight. There, Enter checks someone in or out, and `*` changes their details |
| `&`, in that list | On one person and then on another, asks for them to sit together next round, in place of any earlier request. Twice on the same person cancels the request |
| Esc, then Enter | Ends the evening |

The tally is saved in the folder's tally.json every five seconds, and at the end. To forget someone, delete their entry while the clock isn't running.

If the program doesn't run for more than 30 seconds at a stretch, whatever the cause, none of that stretch is counted, and the clock carries on from where it stood. A freeze of 30 seconds or less counts as talk, unless it's by Ctrl-Z, which always stops the clock.

## What's proved
The numbers are those of the rules in NOTES.md. `stet prove --list-claims` lists the claims.

The proofs are about the seating, the clock and the tally inside the program. Their links to the outside are only tested: which key does what, getting people's details from the form and the file, reading the real time, and drawing the wall, with its arrows and messages.

- **One place each (1).** Everyone here is in one pair or trio, or with the host, and nobody who has left has a place. The same holds of the next round's tables. Only a check-in or a check-out changes who is here, and only for that person.
- **Listed languages (2).** Everyone at a table lists the languages that it uses, even after a change of details. When a table opens, someone there is practicing each of them.
- **A beginner has a speaker (10).** No table is announced, opens, or carries on after someone leaves it, in a language that has a beginner there and no speaker. Marking someone as a beginner later can still leave their open table without one.
- **The wait is shared (11).** Nobody starts two rounds running with the host, if they could take the seat of someone who didn't wait and that table would still have a language. That the swap costs no table or seat, and who gives up theirs, are only tested.
- **A request is met, or the host is told why not (12).** Unless the host cancels or replaces it, the two share a table in the next round, or the request is refused or dropped with a reason. A refusal leaves any earlier request and the next tables as they were. The proofs would allow refusing or dropping every request, so it's only tested that the reason is true.
- **A request leaves the round alone (13).** Making, replacing or canceling one changes nothing in the open tables, the clock or the tally. That it has no say in tables that open later in the round is only tested.
- **Nothing is broken up (3).** Checking someone in, adding someone or changing their details never changes an open table, or moves or stops the clock. New details change nobody else's. A check-out leaves the other tables as they were, and time passing changes no table before the round ends.
- **Time is counted as it's spent (5).** You're credited with practice while your table uses a language that you're learning. You're credited with help while someone else there is practicing, if you speak the language or nobody there does. The languages switch at halfway. Only the running clock changes anyone's times. Counting the instant in which one round ends and the next begins is only tested.
- **A long freeze isn't counted (8).** A freeze of more than 30 seconds changes neither the clock nor the tally. A shorter one within a running round is counted in full, unless it's by Ctrl-Z.
- **The times come back (5).** If a saved tally is accepted at the next start, it has as many people, in the same order, each with the same practice and help. The tally only starts afresh if there's no file. It's only tested that the tally gets saved and accepted, and that names, languages, beginners' marks, keys and meetings come back.
- **Each of a pair gets a turn (6).** If you could practice with your partner, one of the two halves is in a language that you're learning, unless you're repaying a debt. That also holds for two who are left of a trio. If the third leaves after the switch, and only one of the two had the first half, the other gets the rest on the same terms.
- **A trio takes turns (9).** If a trio switches, the second half goes to someone who helped in the first, if any such person has a language to practice there. If it doesn't switch, everyone who could practice there does, unless they're repaying a debt. With two halves for three people, one may still go without, and which one is only tested.
- **Planning the next round doesn't crash the clock, with some gaps.** Every table that's planned can be opened, and moving the clock on, through the last minute and into the next round, can't crash the program. That proof leaves out the graph library that finds pairs, the depth of its searches, and some arithmetic on round and table numbers. It's only tested that planning ends soon, and that nothing crashes at a key, or while drawing or saving.

In the two rules on turns, you're "repaying a debt" only if you're ahead by more than half a round, you've practiced for half a round tonight, and each learner at your table is owed more than half a round. Both rules are for tables that open before the switch, unless they say otherwise, and go by people's details and tally at that moment. At a table that opens late, a turn is only what's left of its half, which may be seconds.

## What's checked as it runs
Each table is still checked against rules 1 and 2 as it opens, though that's proved to pass. The graph library's matching is only used to choose among pairs that are known to be good. The people, keys and round numbers in tally.json are checked as they're read.

## What's only tested
- **As many tables and seats as can be (4).** The proofs would allow a planner that left everyone with the host. In generated rooms of up to ten, the start of each round is compared with a search of every seating, even after people have come, gone or been asked for in the last minute. In a larger room, where seating everyone takes several trios, the planner may miss a way to. Its method for those missed a seat in about 1 in 1,000 rooms of 6 to 22, in a one-off trial where a few people spoke several languages for many beginners.
- **Fresh partners and scarce helpers (7),** and repaid debts, by examples, generated rooms and simulated seasons. The planner looks for a good seating, which may not be the best.
- **Two who are alike stay about level (14),** in generated seasons of three to six rounds a week, and that this costs no table, seat or share of the wait, and leaves no more people without a first turn. In a one-off trial of 4,000 rooms for 40 weeks, a gap kept growing in three, all with two rounds a week, as rule 14 allows. Partners repeat somewhat more while a wide gap is being closed.
- **Nobody helps all evening needlessly.** In 2,000 generated rooms of up to ten with no beginners, someone goes without practice only if their turn would cost a table or a seat. That does happen, since a seat comes before a turn. In other rooms, sharing the wait can also cost someone every turn, as an example in NOTES.md shows.
- **A request costs no table or seat (4), and isn't refused needlessly.** With up to ten people here, every seating is tried before it's refused, and that's compared with a separate search in generated rooms of up to eight. In a larger room, the planner tries at most four tables for the two, and can miss a seating as above.
- **A request in the last minute moves few people.** In generated rooms of up to ten, the announced tables that have neither of the two stand whenever some seating allows it, and people who stay together keep their table unless it's for one that stands.
- **A second language comes up.** In generated evenings, each table opens with the least practiced of the languages that serve it equally. It's proved only that this choice doesn't change who practices in each half.
- **Announced tables stand** while unrelated people come and go, unless the new plan finds a seat that the last one missed, and a pair that forms mid-round gives its longer turn to whoever is owed more.
- **The screen.** On screens from 60 by 20 to 200 by 50, with the form or the tally list open too, everyone's name is found under their own place, and the help for the keys is shown. The word beside a name on a card says what the tally is counting for them, and whether they're a beginner.
- **The arrows (15).** With generated names and languages of up to 80 columns, everyone's key, arrow and destination are found in the last minute, and whatever is cut short keeps ten columns.
- **The request on the wall.** Its line, the first pick and the reasons all fit at 60 by 20.
- **Who is missing out.** "No practice yet" names just the learners who would end the round with none, and the list shows tonight's minutes and the beginners' marks.
- The keys, the bell and saving, including after a signal, a power loss or a full disk. test/run.stet takes 101 guests through the built program, and then 101 more, of whom 90 are beginners, with a request in each room.
