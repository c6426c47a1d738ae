# Language Table Round Clock

A wall clock for a language exchange evening, in a full-screen terminal. It pairs whoever is here, calls the language switch halfway through each round, and shows everyone their next table for the last minute. It favors fresh partners and people who have had little practice, and keeps a tally so that this week's unfairness is repaired next week.

    stet build
    tmp/main                                  # rounds of 12 minutes, with the tally in ./language-table
    tmp/main --minutes 20 --folder thursdays

| Key | What it does |
|-|-|
| `+` | Adds someone new, with the languages that they speak and practice, and checks them in |
| A letter or a digit | Checks a person in or out. Their key is shown beside their name, as in `[a]Ana` |
| Space | Starts, pauses or resumes the clock. Rounds follow each other by themselves |
| `>` | Skips ahead to the switch, then to the last minute, then to the next round |
| `=` | Lists everyone and their tally. There, Enter checks someone in or out, and `*` changes their details |
| Esc, then Enter | Ends the evening |

The tally is saved in the folder's tally.json every five seconds, and at the end. To forget someone, delete their entry while the clock isn't running.

## What's proved
- Checking someone in leaves every open table with the same number, people and languages, and doesn't move or stop the clock. Checking someone out leaves the other tables as they were, and time passing changes no table before the round ends.
- The languages chosen for a group are listed by all of its people and practiced by at least one. If there is such a language, one is chosen.
- When a pair's languages are chosen for a whole round, each one who could practice with the other gets at least half. The one exception is someone who is ahead on the tally and has had a turn tonight, with a partner who is owed.
- When a stretch of time is tallied, everyone at a table is credited with it once, and nobody else gets any. Measuring that time, and telling practice from help, are only tested.

## What's checked as it runs
Everyone here has exactly one place: a pair, a trio or the host's table. Nobody who has left has one, and nobody is at a table whose languages they haven't listed. Each table is checked for this as it's opened, and it's proved that no other change to the room can break it.

## What's only tested
- Making as many tables as the languages allow, and trios of those left over, is compared with a search of every seating in rooms of up to ten.
- Fresh partners and repaid debts are tested by examples and by simulated seasons. The planner looks for a good seating, which may not be the best.
- The screen, the keys, the bell and saving, including after a signal, a power loss or a full disk. test/run.stet takes 101 guests through the built program.
