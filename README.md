# Language Table Round Clock

A wall clock for a language exchange evening, in a full-screen terminal. It pairs whoever is here, calls the language switch halfway through each round, and shows everyone their next table for the last minute. It favors fresh partners and people who have had little practice, and keeps a tally so that this week's unfairness is repaired next week.

A seat comes before a turn: nobody who matches is sent to the host so that someone else can practice. In a very small room, someone may therefore help all evening. The tally carries what they're owed.

Someone who is marked as a beginner in a language is only seated in it with a speaker, and two beginners may share one. Whoever started a round with the host is given a seat in the next, if they can simply take that of someone who didn't. That too comes before turns. From round 2 on, the line "No practice yet" names anyone who is missing out, so that the host can step in.

The host can ask for two people to sit together in the next round. That comes before fresh partners and debts, and a third may join them. It gives way if they have no language that they may use, if it would cost a table or a seat, or if it would keep the wait from being shared. Whenever a request is refused or dropped, the screen says why until the next key. A request is used up when its round starts, and isn't saved.

    stet build
    tmp/main                                  # rounds of 12 minutes, with the tally in ./language-table
    tmp/main --minutes 20 --folder thursdays

| Key | What it does |
|-|-|
| `+` | Adds someone new, with the languages that they speak, practice and are a beginner in, and checks them in |
| A letter or a digit | Checks a person in or out. Their key is shown beside their name, as in `[a]Ana` |
| Space | Starts, pauses or resumes the clock. Rounds follow each other by themselves |
| `>` | Skips ahead to the switch, then to the last minute, then to the next round |
| `=` | Lists everyone, their tally and their practice tonight. There, Enter checks someone in or out, and `*` changes their details |
| `&`, in that list | On one person and then on another, asks for them to sit together next round, in place of any earlier request. Twice on the same person cancels the request |
| Esc, then Enter | Ends the evening |

The tally is saved in the folder's tally.json every five seconds, and at the end. To forget someone, delete their entry while the clock isn't running.

If the program doesn't run for more than 30 seconds at a stretch, whatever the cause, none of that stretch is counted, and the clock carries on from where it stood. A freeze of 30 seconds or less counts as talk, unless it's by Ctrl-Z, which always stops the clock.

## What's proved
The numbers are those of the rules in NOTES.md. `stet prove --list-claims` lists the claims.

- **One place each (1).** Everyone here is in one pair or trio, or with the host, and nobody who has left has a place. That also holds of the places that the wall is given to draw, and of the next round's tables. Only a check-in or a check-out changes who is here, and only for that person. Drawing the places, and which key is whose, are only tested.
- **Listed languages (2).** Everyone at a table lists both of its languages, even after a change of details. When a table opens, each of its languages is practiced by someone there.
- **A beginner has a speaker (10).** When a table opens, anyone there who is a beginner in either of its languages is with someone who speaks it. That covers the start of a round, late arrivals, the two who are left of a trio, and the next round's tables for as long as they're announced. It goes by the marks at that moment, so one that's added later may leave an open table without a speaker. Getting the marks there from the form and the file is only tested.
- **The wait is shared (11).** As a round starts, nobody who started the last one with the host is left there, if they could take the seat of someone who didn't and leave that table a language. The same holds of announced tables. Who is with the host is recorded as each round starts, and nothing changes that record during the round. That a swap costs no table or seat, and who gives up theirs, are only tested.
- **A request is met, or the host is told why not (12).** Asking either makes the request or gives a reason for refusing it, and a refusal leaves any earlier request and the next tables as they were. While a request stands, both are here, and any next tables have them together. Unless the host cancels or replaces it, it stands until a round starts with the two at one table, or it's dropped with a reason. All that's proved above holds of those tables too. The proofs would allow refusing every request. That one is only refused for a true reason, which key does what, and showing the reason until the next key, are only tested.
- **A request leaves the round alone (13).** Picking someone in the list, and making, replacing or canceling a request, change nothing in the open tables, the clock or the tally. That a standing request has no say in the tables that open later in the round is only tested.
- **Planning doesn't stop the clock (1, 2).** Every table that's planned can be opened. Nothing panics as time passes, apart from what the claim on `Evening.advance` lists: the counts of rounds and table numbers, a division by the rounds since two people met, the depth of a trade, and the graph library. That planning ends, and soon, is only tested.
- **Nothing is broken up (3).** No key in the form or the tally list, and no check-in key, changes an open table's number, people or languages, or moves or stops the clock. That covers adding someone and changing their details or their marks. A confirmed check-out leaves the other tables as they were, and time passing changes no table before the round ends. Details that the evening accepts are stored for that person alone. Getting them there from the form is only tested.
- **Time is counted as it's spent (5).** As the clock runs within a round, each person is credited with practice while their table uses a language that they're learning, and with help while someone else there is learning one that they speak, or that nobody there speaks. The languages switch at halfway. Nothing else changes anyone's times, and a stopped clock doesn't either. Reading the real time, and the one tick that spans two rounds, are only tested.
- **A long freeze isn't counted (8).** A tick that comes more than 30 seconds after the last one changes neither the clock nor the tally, and the next is measured from it. One that comes sooner, within a running round, is counted in full. Time has no other way into the tally. That each tick is given the real time is only tested.
- **The times come back (5).** If the text that was saved is accepted, it has as many people, in the same order, each with the same practice and help. The tally only starts afresh if there's no file. That the file is accepted, that names, languages, marks, keys and meetings come back, and when and where it's saved, are only tested.
- **Each gets a turn (6).** At every pair's table that opens before the switch, each one who could practice with the other, in a language that they may use, has one of its two halves. That includes the start of a round, late arrivals and two who are left of a trio. The exception is someone who is ahead by more than half a round and has practiced for half a round tonight, with a partner who is owed more than half. After the switch, if one of the two who are left of a trio had its first language, the other gets the rest, with the same exception. This goes by the details and the tally at the moment when the table opens, and a half that has begun is only what's left of it, which may be seconds. A language that both are learning counts as a turn for both.
- **A trio takes turns (9).** At every trio's table that opens before the switch with two languages, the second goes to someone who helps in the first, if the trio may use a language that such a person practices. At one with a single language, anyone who could practice there does, unless they're ahead by more than half a round and have practiced for half a round tonight, and each of that language's learners is owed more than half. This too goes by the moment when the table opens. With two halves for three people, one may still go without, and which one is only tested.

## What's checked as it runs
Each table is still checked against rules 1 and 2 as it opens, though that's proved to pass. The graph library's matching is only used to choose among pairs that are known to be good. The people, keys and round numbers in tally.json are checked as they're read.

## What's only tested
- **As many tables as can be (4).** The proofs would allow a planner that left everyone with the host. It's compared with a search of every seating that has at most one trio, in rooms of up to ten, and at the start of a round after people have come and gone. Where each speaker has one language and the rest are beginners, it's compared with every seating. Otherwise, where seating everyone takes several trios, it may miss a way to. In a one-off trial of rooms of 6 to 22, where a few people spoke several languages for many beginners, a seating with more seats was found for about 1 in 1,000.
- **Fresh partners and scarce helpers (7),** and repaid debts, by examples, generated rooms and simulated seasons. The planner looks for a good seating, which may not be the best.
- **Nobody helps all evening needlessly.** In 2,000 generated rooms of up to ten with no beginners, someone goes without practice only if their turn would cost a table or a seat. That does happen, since a seat comes before a turn. In other rooms, sharing the wait can also cost someone every turn, as an example in NOTES.md shows.
- **A request costs no table or seat (4), and isn't refused needlessly.** In generated rooms of up to eight, it's only refused if a search of every seating finds none that keeps the rules. The planner tries at most four tables for the two, and can miss a seating as above. In a one-off trial of 40,000 requests in rooms of up to ten, it needlessly refused one.
- **Announced tables stand** while unrelated people come and go, unless the new plan finds a seat that the last one missed, and a pair that forms mid-round gives its longer turn to whoever is owed more.
- **The screen.** On screens from 60 by 20 to 200 by 50, with the form or the tally list open too, everyone's name is found under their own place, and the help for the keys is shown. The word beside a name on a card says what the tally is counting for them, and whether they're a beginner.
- **The request on the wall.** Its line, the first pick and the reasons all fit at 60 by 20.
- **Who is missing out.** "No practice yet" names just the learners who would end the round with none, and the list shows tonight's minutes and the beginners' marks.
- The keys, the bell and saving, including after a signal, a power loss or a full disk. test/run.stet takes 101 guests through the built program, and then 101 more, of whom 90 are beginners, with a request in each room.
