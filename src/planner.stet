// Decides who sits with whom. It starts from groups that seat as many as they can, and has people
// trade seats for as long as that gives fresher partners or more practice to those who need it. It
// keeps the best result of a few such starts, and then shares the wait with the host and levels the
// tallies of people who are alike.
part leveling, proofs/planner

import ./fairness
import ./grouping { Group, Link, is_split, is_whole_split, is_workable, seat_count }
import ./guest_list
import ./room { Half, PersonId, Room, Table, is_pair_or_trio }
import ./scoring
import ./small_room
import ./tally { Tally }

pub data Planner {
  room: read Room,
  tally: read Tally,
  half: Duration,
  // The next tables as the arrows have shown them, which are kept where they can be. It's none
  // until there are arrows, and empty if they all pointed to the host.
  announced: [Table]? = none,
  // Those who started the last round with the host, if this plan is for the next one.
  waited: [PersonId] = [],
  // If someone has to be with the host, it had better not be one of these.
  seated_first: [PersonId] = [],
  // What each person was owed when the evening began, by id. It ends before tonight's newcomers.
  owed_at_start: [Duration] = [],
}

// These are in the points of `scoring.worth`, and each outweighs those below it.
const table_bonus = 100_000_000
const host_penalty = 1_000_000
const seated_first_penalty = 300_000
const announced_bonus = 10_000
const repeat_penalty = 1_000

// After this many rounds apart, a repeat costs half as much.
const rounds_to_fade = 3

// The most people who change seats in one trade.
const longest_trade = 3

// The most people in one plan for whom the search starts again, since each takes as long.
const most_restarts = 4

// Returns the pairs and trios to make of these people. Anyone who is left out is unmatched.
pub fn Planner.groups(self, waiting: [PersonId]) -> List<Group> {
  proved require @room.knows(waiting) and grouping.are_different(waiting)
  claim can_have_tables(@room, waiting, result)
  claim is_wait_shared(@room, waiting, result, @waited)

  var best = @search_from(waiting, @announced_pairs())
  for wanted in @other_starts(waiting, best) {
    invariant is_whole_split(@room, waiting, best)

    other = @search_from(waiting, wanted)
    if @total(other) > @total(best) { best = other }
  }

  best = @fill_seats(waiting, best)

  // Leveling can put someone who didn't wait in a seat that a waiter could take.
  shared = @share_wait(@level(@share_wait(best)))
  groups = shared.filter(group => group.size > 1).sorted()
  prove every id in waiting {
    any group in shared { group.has(id) }
  }

  prove is_split(@room, waiting, shared)
  proof split_has_tables(@room, waiting, groups)
  groups
}

pub fn Planner.announced_tables(self) -> [Table] { @announced else [] }

fn Planner.announced_pairs(self) -> List<Link> {
  var pairs = List<Link>()
  for table in @announced_tables() {
    for at, a in table.members {
      for b in table.members[at + 1..] { pairs.push((a, b)) }
    }
  }

  pairs
}

// Trades only reach seatings that are much like the first. So the search starts again without the
// announced pairs, and with a partner to practice with for each of the neediest who have no turn.
fn Planner.other_starts(self, waiting: [PersonId], groups: [Group]) -> List<List<Link>> {
  proved require @room.knows(waiting) and is_split(@room, waiting, groups)

  var starts = List<List<Link>>()
  for learner in waiting.sorted_by(id => -scoring.need(@tally.account(id))) {
    if groups.any(group => @gives_turn(group, learner)) { continue }
    partners =
      waiting.filter(id => id != learner and grouping.can_practice_with(@room, learner, id))
    if partners.is_empty() { continue }

    // A partner may leave someone else without a seat, so each round tries a different one first.
    first = @tally.rounds % partners.size
    starts.push((partners[first..] + partners[..first]).map(id => (learner, id)))
  }

  starts.truncate(most_restarts)
  if not @announced_tables().is_empty() { starts.push([]) }
  starts
}

fn Planner.gives_turn(self, group: Group, id: PersonId) -> Bool {
  proved require @room.knows(group)

  if group.size < 2 or not group.has(id) { return false }
  turns = fairness.choose_turns(guest_list.of(@room, @tally, group), @half) else return false
  @room.people[id].practices.any(language => language == turns.first or language == turns.second)
}

// Starts with those of the `wanted` pairs that cost no table, and trades until no trade helps.
fn Planner.search_from(self, waiting: [PersonId], wanted: [Link]) -> List<Group> {
  proved require @room.knows(waiting) and grouping.are_different(waiting)
  claim is_whole_split(@room, waiting, result)

  var search = Search {
    planner: self,
    groups: grouping.split(@room, waiting, wanted).map(group => group.sorted()),
  }

  search.restore_trios()
  while search.improve() {
    invariant identical(search.planner.room, @room)
      and is_whole_split(@room, waiting, search.groups)
  }

  search.groups
}

// Trades can miss a seat that takes several trios to reach. In a small room, this returns the best
// of all the seatings that leave fewer with the host, if there is one.
fn Planner.fill_seats(self, waiting: [PersonId], take groups: List<Group>) -> List<Group> {
  proved require @room.knows(waiting) and is_whole_split(@room, waiting, groups)
  claim is_whole_split(@room, waiting, result)

  alone = groups.count(group => group.size == 1)
  if alone == 0 or waiting.size > small_room.max_size { return groups }
  fuller = small_room.splits(@room, waiting, groups.count(group => group.size > 1), alone - 1)
  fuller.max_by(split => @total(split)) else groups
}

// Gives those who waited last time the seats of people who didn't, whatever that does to the score.
// The trades after each swap make the best of it, and may find a seat that it has opened up.
fn Planner.share_wait(self, take groups: List<Group>) -> List<Group> {
  proved require every group in groups { is_workable(@room, group) }
  proved require every id: PersonId { seat_count(groups, id) <= 1 }
  claim has_same_seats(old groups, result) and every group in result { is_workable(@room, group) }
  claim has_no_swap(@room, result, @waited)

  var search = Search { planner: self, groups, kept_seated: @waited }
  loop {
    search.trade(search.best_swap() else return search.groups)
    while search.improve() {}
  }
}

pub fn Planner.total(self, groups: [Group]) -> i128 {
  proved require every group in groups { is_workable(@room, group) }

  groups.sum(group => i128(@score(group) else panic("every table has a language")))
}

// Each group is a pair or a trio of `waiting` that has a language, and nobody is in two of them.
pub spec fn can_have_tables(room: Room, waiting: [PersonId], groups: [Group]) -> Bool {
  (every group in groups {
    is_pair_or_trio(group) and room.can_talk(group) and every id in group { waiting.has(id) }
  })
    and every i, one in groups {
      every j, other in groups {
        i == j or every id in one { not other.has(id) }
      }
    }
}

// None of `waited` is left out of these groups, if a simple swap would seat them.
pub spec fn is_wait_shared(
  room: Room,
  waiting: [PersonId],
  groups: [Group],
  waited: [PersonId],
) -> Bool {
  every id in waited {
    not waiting.has(id)
      or (any group in groups { group.has(id) })
      or every group in groups { not room.could_swap_in(id, group, waited) }
  }
}

// Those of `ids` who waited last time, and whom these tables leave out though a simple swap would
// seat them. The wait is shared if there are none.
pub fn Planner.due_a_seat(self, ids: [PersonId], tables: [Group]) -> List<PersonId> {
  proved require @room.knows(ids) and every table in tables { @room.knows(table) }
  claim every id in ids {
    result.has(id)
      == (@waited.has(id)
        and (every table in tables { not table.has(id) })
        and any table in tables { @room.could_swap_in(id, table, @waited) })
  }

  var due = List<PersonId>()
  for id in @waited {
    if not ids.has(id) or tables.any(table => table.has(id)) { continue }
    if tables.any(table => @could_swap_in(id, table)) { due.push(id) }
  }

  due
}

fn Planner.could_swap_in(self, id: PersonId, table: Group) -> Bool {
  proved require @room.knows(table) and id < @room.people.size
  claim result == @room.could_swap_in(id, table, @waited)

  table.any(other => {
    not @waited.has(other)
      and grouping.can_talk(@room, table.filter(member => member != other) + [id])
  })
}

// Returns none if the group has no language.
pub fn Planner.score(self, group: Group) -> Int? {
  proved require @room.knows(group) and group.size <= 3
  claim is_in_range(result)
  claim (result is not none) == (group.size < 2 or @room.can_talk(group))

  if group.is_empty() { return 0 }
  if group is [id] {
    return -host_penalty - if @seated_first.has(id) { seated_first_penalty } else { 0 }
  }

  guests = guest_list.of(@room, @tally, group)
  var score = table_bonus + scoring.worth(guests, try fairness.choose_turns(guests, @half))
  for at, a in group {
    for done, b in group[at + 1..] {
      invariant (score - table_bonus).abs() <= 30_000 * (at + 1) + 10_000 * done

      score += @partner_score(a, b)
    }
  }

  score
}

fn Planner.partner_score(self, a: PersonId, b: PersonId) -> Int {
  claim -10_000 <= result <= 10_000

  if @announced_tables().any(table => table.members.has(a) and table.members.has(b)) {
    return announced_bonus
  }

  met = @tally.last_meeting(a, b) else return 0
  rounds_since = @tally.rounds - met
  -repeat_penalty * rounds_to_fade / (rounds_since + rounds_to_fade)
}

// A seat with no occupant is a pair's third chair.
type Seat { group: Size, occupant: PersonId? }

// A trade that would share the wait, and what it would do to the score.
type Offer { swap: List<Seat>, gain: Int }

// Each group is kept sorted, so that it has one entry in `known_scores`.
type Search {
  planner: Planner,
  groups: List<Group>,
  known_scores: Map<Group, Int?> = Map(),
  // No trade sends one of these people to the host.
  kept_seated: [PersonId] = [],
}
  claim every group in @groups { is_workable(@planner.room, group) }
  claim every id: PersonId { seat_count(@groups, id) <= 1 }
  claim every group, score in @known_scores {
    is_in_range(score) and (score is not none) == (group.size < 2 or @planner.room.can_talk(group))
  }

// An announced trio starts out as a pair. Its third goes back first, since a trade would break up
// announced tables to find them any seat.
fn Search.restore_trios(edit self) {
  claim identical(@planner, old @planner) and has_same_seats(old @groups, @groups)

  for table in @planner.announced_tables() {
    pair = @groups.find_where(group => group.size == 2 and group.all(id => table.members.has(id)))
      else continue
    alone = @groups.find_where(group => group is [id] and table.members.has(id)) else continue
    chair = Seat { group: pair, occupant: none }
    third = @groups[alone][0]
    if @gain(chair, third) is not none { @trade([Seat { group: alone, occupant: third }, chair]) }
  }
}

// Tries a trade from each seat, and returns whether any was made.
fn Search.improve(edit self) -> Bool {
  claim identical(@planner, old @planner) and has_same_seats(old @groups, @groups)

  var has_improved = false
  for group in 0..@groups.size {
    for seat in @seats(group) {
      @trade(@find_trade([seat], 0) else continue)
      has_improved = true
      break
    }
  }

  has_improved
}

// In a trade, each occupant moves to the next seat of the chain, and the last to the first. `gain`
// is from the moves so far. A trade that gains overall has a starting seat from which it's ahead
// after every move, so a chain can be dropped as soon as it isn't.
fn Search.find_trade(edit self, chain: [Seat], gain: Int) -> List<Seat>? {
  proved require is_chain(@planner.room, @groups, chain) and chain.size <= longest_trade
  proved require 0 <= gain <= 2 * max_score * chain.size
  claim identical(@planner, old @planner) and @groups == old @groups
  claim if result is some(trade) { is_trade(@planner.room, @groups, trade) }

  if chain.size == longest_trade { return none }

  mover = chain[chain.size - 1].occupant
  for group in 0..@groups.size {
    if chain.any(seat => seat.group == group) { continue }
    for seat in @seats(group) {
      ahead = gain + (@gain(seat, mover) else continue)
      if ahead <= 0 { continue }

      longer = chain + [seat]
      if @gain(chain[0], seat.occupant) is some(closing) and ahead + closing > 0 { return longer }
      if @find_trade(longer, ahead) is some(found) { return found }
    }
  }

  none
}

// Of the ways for someone who would wait again to take the seat of someone who didn't wait, returns
// the one that scores best.
fn Search.best_swap(edit self) -> List<Seat>? {
  claim identical(@planner, old @planner) and @groups == old @groups
  claim if result is some(swap) {
    is_trade(@planner.room, @groups, swap)
  } else {
    has_no_swap(@planner.room, @groups, @planner.waited)
  }

  var offers = List<Offer>()
  for alone in 0..@groups.size {
    invariant are_trades(@planner.room, @groups, offers)
    invariant offers.size > 0 or every at in 0..alone {
      cannot_swap(@planner.room, @groups[at], @groups, @planner.waited)
    }

    [waiter] = @groups[alone] else continue
    if not @planner.waited.has(waiter) { continue }
    for group in 0..@groups.size {
      invariant offers.size > 0 or every at in 0..group {
        @groups[at].size < 2
          or not @planner.room.could_swap_in(waiter, @groups[at], @planner.waited)
      }

      if @groups[group].size >= 2 { offers.append(@offers(alone, group)) }
    }
  }

  offers.max_by(offer => offer.gain)?.swap
}

// The swaps that would seat the person in the group `alone` at this table.
fn Search.offers(edit self, alone: Size, table: Size) -> List<Offer> {
  proved require alone < @groups.size and @groups[alone].size == 1
  proved require table < @groups.size and @groups[table].size >= 2
  claim identical(@planner, old @planner) and @groups == old @groups
  claim are_trades(@planner.room, @groups, result)
  claim result.size > 0
    or not @planner.room.could_swap_in(@groups[alone][0], @groups[table], @planner.waited)

  waiter = @groups[alone][0]
  members = @groups[table]
  var offers = List<Offer>()
  for done, id in members {
    invariant are_trades(@planner.room, @groups, offers)
    invariant offers.size > 0 or every other in members[..done] {
      @planner.waited.has(other) or not @planner.room.can_replace(members, other, waiter)
    }

    if @planner.waited.has(id) { continue }
    seat = Seat { group: table, occupant: id }
    proof replacing_is_moving(@planner.room, members, id, waiter)
    prove members.count_of(id) <= seat_count(@groups, id)
    prove moved(members, id, waiter).size >= 2
    gain = @gain(seat, waiter) else continue
    offers.push(Offer { swap: [Seat { group: alone, occupant: waiter }, seat], gain })
  }

  offers
}

fn Search.trade(edit self, chain: [Seat]) {
  proved require is_trade(@planner.room, @groups, chain)
  claim identical(@planner, old @planner) and has_same_seats(old @groups, @groups)

  spec first_mover = chain[chain.size - 1].occupant
  var mover = chain[chain.size - 1].occupant
  for done, seat in chain {
    invariant mover == if done == 0 { first_mover } else { chain[done - 1].occupant }
    invariant every later in chain[done..] { @groups[later.group] == (old @groups)[later.group] }
    invariant every id: PersonId {
      seat_count(@groups, id) + one_if(mover == id)
        == seat_count(old @groups, id) + one_if(first_mover == id)
    }

    group = after_move(@groups[seat.group], seat.occupant, mover)
    proof order_is_ignored(@planner.room, group, moved(@groups[seat.group], seat.occupant, mover))
    prove every id: PersonId {
      @groups[seat.group].count_of(id) <= seat_count(old @groups, id)
    }

    prove every id: PersonId {
      group.count_of(id) + one_if(seat.occupant == id)
        == @groups[seat.group].count_of(id) + one_if(mover == id)
    }

    @groups[seat.group] = group
    mover = seat.occupant
  }
}

fn Search.seats(self, group: Size) -> List<Seat> {
  claim every seat in result { seat.group == group and is_seat(@groups, seat) }

  var seats = @groups[group].map(id => Seat { group, occupant: id })
  if seats.size == 2 { seats.push(Seat { group, occupant: none }) }
  seats
}

fn after_move(group: Group, leaver: PersonId?, mover: PersonId?) -> Group {
  claim is_permutation(result, moved(group, leaver, mover))

  var after = group.filter(id => leaver != id)
  if mover is some(id) { after.push(id) }
  after.sort()
  after
}

// Returns none if the move would leave the seat's group without a language, or send someone who is
// kept seated to the host.
fn Search.gain(edit self, seat: Seat, mover: PersonId?) -> Int? {
  proved require is_seat(@groups, seat) and if mover is some(id) { id < @planner.room.people.size }
  claim identical(@planner, old @planner) and @groups == old @groups
  claim if result is some(points) {
    can_take(@planner.room, @groups, seat, mover) and -2 * max_score <= points <= 2 * max_score
  } else {
    after = moved(@groups[seat.group], seat.occupant, mover)
    after.size < 2 or not @planner.room.can_talk(after)
  }

  group = after_move(@groups[seat.group], seat.occupant, mover)
  proof order_is_ignored(@planner.room, group, moved(@groups[seat.group], seat.occupant, mover))
  if group is [id] and @kept_seated.has(id) { return none }
  after = try @score(group)
  before = @score(@groups[seat.group]) else panic("every table has a language")
  after - before
}

fn Search.score(edit self, group: Group) -> Int? {
  proved require @planner.room.knows(group) and group.size <= 3
  claim is_in_range(result)
  claim identical(@planner, old @planner) and @groups == old @groups
  claim (result is not none) == (group.size < 2 or @planner.room.can_talk(group))

  @known_scores.get_or_insert_by(group, () => @planner.score(group))
}
