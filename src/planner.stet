// Decides who sits with whom. It starts from groups that seat as many as they can, and has people
// trade seats for as long as that gives fresher partners or more practice to those who need it.
import ./fairness
import ./grouping { Group }
import ./room { PersonId, Room, Table }
import ./tally { Tally }

pub data Planner {
  room: read Room,
  tally: read Tally,
  half: Duration,
  // Tables that people have already been told of, which are kept where they can be.
  announced: [Table] = [],
}

// These are in the points of `fairness.worth`, and each outweighs those below it.
const table_bonus = 100_000_000
const host_penalty = 1_000_000
const announced_bonus = 10_000
const repeat_penalty = 1_000

// After this many rounds apart, a repeat costs half as much.
const rounds_to_fade = 3

// The most people who change seats in one trade.
const longest_trade = 3

// Returns the pairs and trios to make of these people. Anyone who is left out is unmatched.
pub fn Planner.groups(self, waiting: [PersonId]) -> List<Group> {
  proved require @room.knows(waiting) and grouping.are_different(waiting)

  var search = Search {
    planner: self,
    groups: grouping.split(@room, waiting).map(group => group.sorted()),
  }

  while search.improve() {}
  search.groups.filter(group => group.size > 1).sorted()
}

// Returns none if the group has no language.
fn Planner.score(self, group: Group) -> Int? {
  if group.is_empty() { return 0 }
  if group is [alone] { return -host_penalty - fairness.need(@tally.account(alone)) }

  guests = fairness.guests(@room, @tally, group)
  var score = table_bonus + fairness.worth(guests, try fairness.choose_turns(guests, @half))
  for at, a in group {
    for b in group[at + 1..] { score += @partner_score(a, b) }
  }

  score
}

fn Planner.partner_score(self, a: PersonId, b: PersonId) -> Int {
  if @announced.any(table => table.members.has(a) and table.members.has(b)) {
    return announced_bonus
  }

  met = @tally.last_meeting(a, b) else return 0
  rounds_since = @tally.rounds - met
  -repeat_penalty * rounds_to_fade / (rounds_since + rounds_to_fade)
}

// A seat with no occupant is a pair's third chair.
type Seat { group: Size, occupant: PersonId? }

// Each group is kept sorted, so that it has one entry in `known_scores`.
type Search { planner: Planner, groups: List<Group>, known_scores: Map<Group, Int?> = Map() }

// Tries a trade from each seat, and returns whether any was made.
fn Search.improve(edit self) -> Bool {
  var has_improved = false
  for group in 0..@groups.size {
    for seat in @seats(group) {
      @trade(@find_trade([seat], 0) else continue)
      has_improved = true
      break
    }
  }

  has_improved
}

// In a trade, each occupant moves to the next seat of the chain, and the last to the first. `gain`
// is from the moves so far. A trade that gains overall has a starting seat from which it's ahead
// after every move, so a chain can be dropped as soon as it isn't.
fn Search.find_trade(edit self, chain: [Seat], gain: Int) -> List<Seat>? {
  if chain.size == longest_trade { return none }

  mover = chain[chain.size - 1].occupant
  for group in 0..@groups.size {
    if chain.any(seat => seat.group == group) { continue }
    for seat in @seats(group) {
      ahead = gain + (@gain(seat, mover) else continue)
      if ahead <= 0 { continue }

      longer = chain + [seat]
      if @gain(chain[0], seat.occupant) is some(closing) and ahead + closing > 0 { return longer }
      if @find_trade(longer, ahead) is some(found) { return found }
    }
  }

  none
}

fn Search.trade(edit self, chain: [Seat]) {
  for at, seat in chain {
    next = chain[(at + 1) % chain.size]
    @groups[next.group] = @after_move(next, seat.occupant)
  }
}

fn Search.seats(self, group: Size) -> List<Seat> {
  var seats = @groups[group].map(id => Seat { group, occupant: id })
  if seats.size == 2 { seats.push(Seat { group, occupant: none }) }
  seats
}

fn Search.after_move(self, seat: Seat, mover: PersonId?) -> Group {
  var group = @groups[seat.group].filter(id => seat.occupant != id)
  if mover is some(id) { group.push(id) }
  group.sort()
  group
}

// Returns none if the move would leave the seat's group without a language.
fn Search.gain(edit self, seat: Seat, mover: PersonId?) -> Int? {
  after = try @score(@after_move(seat, mover))
  before = @score(@groups[seat.group]) else panic("every table has a language")
  after - before
}

fn Search.score(edit self, group: Group) -> Int? {
  @known_scores.get_or_insert_by(group, () => @planner.score(group))
}
