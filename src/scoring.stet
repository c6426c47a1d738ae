// How much good a round would do a group, in points that the planner can compare.
import ./guest_list { Guest }
import ./person { Language }
import ./room { Turns }
import ./tally { Account }

// The good that a round does, in points. A pair's exchange comes to a few thousand.
pub fn worth(group: [Guest], turns: Turns) -> Int {
  proved require 2 <= group.size <= 3
  claim 0 <= result <= 27_000

  first = benefit(group, turns.first)

  // More of the same counts for less than a switch, and in a trio each gets less of the talking.
  second = if turns.second == turns.first { first * 3 / 4 } else { benefit(group, turns.second) }
  total = first + second + group.sum(guest => early_practice_bonus(guest, turns))
  total * 2 / group.size
}

// Any practice, even with another learner, counts for a lot until someone has had some tonight.
// Without this, a person whose languages are in demand can spend a whole evening helping.
fn early_practice_bonus(guest: Guest, turns: Turns) -> Int {
  claim 0 <= result <= 3000

  if not guest.practices(turns.first) and not guest.practices(turns.second) { return 0 }
  1500 - taper(guest.account.practiced_tonight, 1500, 6m)
}

// Learners get less from each other than one of them would from a speaker.
pub fn benefit(group: [Guest], language: Language) -> Int {
  claim 0 <= result <= 3000 * group.size

  total = group.sum(guest => if guest.practices(language) { need(guest.account) } else { 0 })
  has_helper = group.any(guest => not guest.practices(language))
  if has_helper { total } else { total / 3 }
}

// What half a round of practice is worth to someone. It's always positive.
pub fn need(account: Account) -> Int {
  claim 0 < result < 3000

  1300
    + taper(account.owed(), 600, 30m)
    - taper(account.practiced_tonight, 550, 10m)
    - taper(account.practiced, 100, 1h)
}

// Grows with `time` toward `limit`, so that years of history can't outweigh everything else.
fn taper(time: Duration, limit: Int, halfway: Duration) -> Int {
  proved require 0 <= limit <= 1500 and halfway >= 1s
  claim -limit <= result <= limit

  limit * time.seconds() / (time.abs() + halfway).seconds()
}
