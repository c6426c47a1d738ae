// Keeps people who have the same languages about level on the tally. The planner's score can't,
// since it hardly tells two debts apart once both are large. Such people can always take each
// other's seats, so this costs no table or seat.
part of planner

// Two people are about level while their tallies are within this many rounds of each other. With
// fewer, they'd trade seats so often that their partners would repeat.
const level_rounds = 3

// Someone, with their group before and after a trade.
type Move { id: PersonId, from: Group, to: Group }

// Two people who are alike take each other's seats.
type Trade { one: Move, other: Move }

// What the round after this one is likely to add to what each person is owed.
type Outlook = Map<PersonId, Duration>

// Starting with whoever is owed most, each person may trade with someone who is owed less.
fn Planner.level(self, groups: [Group]) -> List<Group> {
  proved require every group in groups { is_workable(@room, group) }
  proved require every id: PersonId { seat_count(groups, id) <= 1 }
  claim has_same_seats(groups, result) and every group in result { is_workable(@room, group) }

  var outlook = @outlook(groups), search = Search { planner: self, groups }
  for id in groups.flatten().sorted_by(id => -@owed(id)) {
    repairs = @trades(search.groups, id, other => @owed(other) < @owed(id)).filter_map(trade => {
      (try @narrowing(trade, outlook), @freshening(trade), trade.other.id)
    })

    (_, _, other) = repairs.max() else continue
    search.trade_seats(id, other)
    (outlook[id], outlook[other]) = (outlook.get(other) else 0s, outlook.get(id) else 0s)
  }

  // Those whose partners have changed may find fresher ones in a seat that's just as good.
  for id in search.groups.filter(group => not groups.has(group)).flatten() {
    choices = @trades(search.groups, id, _ => true).filter_map(trade => {
      if @only_freshens(trade) { (@freshening(trade), trade.other.id) } else { none }
    })

    (_, other) = choices.max() else continue
    search.trade_seats(id, other)
  }

  search.groups
}

// Those who wait now are due a seat in the next round, which may be better or worse than any now.
fn Planner.outlook(self, groups: [Group]) -> Outlook {
  proved require every group in groups { is_workable(@room, group) }
  proved require every id: PersonId { seat_count(groups, id) <= 1 }

  waited = groups.filter(group => group.size == 1).flatten()
  var next = Search { planner: Planner { ..self, waited }, groups }
  while next.best_swap() is some(swap) { next.trade(swap) }

  var outlook = Map<PersonId, Duration>()
  for group in next.groups {
    for id in group { outlook[id] = @debt_change(group, id) }
  }

  outlook
}

// The trades that someone could make with those of the `wanted` people who are like them.
fn Planner.trades(
  self,
  groups: [Group],
  id: PersonId,
  wanted: fn(PersonId) -> Bool,
) -> List<Trade> {
  proved require every group in groups { is_workable(@room, group) }
  claim every trade in result { trade.is_sound(@room) }

  own = groups.first_where(group => group.has(id)) else return []
  var trades = List<Trade>()
  for group in groups {
    invariant every trade in trades { trade.is_sound(@room) }

    for other in group {
      if group.has(id) or not wanted(other) { continue }
      if not @room.people[id].is_like(@room.people[other]) { continue }
      trades.push(Trade { one: Move(id, own, other, group), other: Move(other, group, id, own) })
    }
  }

  trades
}

// How much a trade would narrow the gap between its two people, of whom the first is owed more.
// Returns none if they should stay where they are.
fn Planner.narrowing(self, trade: Trade, outlook: Outlook) -> Duration? {
  proved require trade.is_sound(@room)

  Trade { one, other } = trade
  round = 2 * @half
  gap = @owed(one.id) - @owed(other.id)
  if_kept = gap + @debt_change(one.from, one.id) - @debt_change(other.from, other.id)
  if if_kept <= level_rounds * round { return none }

  // A wide gap closes by a round each evening, or faster if partners are no less fresh for it.
  first_gap = (@owed_at_start.get(one.id) else 0s) - (@owed_at_start.get(other.id) else 0s)
  if if_kept <= first_gap - round and @freshening(trade) < 0 { return none }

  // An even exchange does as much for the tally as the host's table, so the next round decides.
  narrowing =
    if_kept - (gap + @debt_change(one.to, one.id) - @debt_change(other.to, other.id)).abs()
  is_better_next =
    trade.has_host() and (outlook.get(other.id) else 0s) < (outlook.get(one.id) else 0s)
  is_better = narrowing > 0s or (narrowing == 0s and is_better_next)
  if is_better and @allows(trade) { narrowing } else { none }
}

fn Planner.only_freshens(self, trade: Trade) -> Bool {
  proved require trade.is_sound(@room)

  @freshening(trade) > 0
    and not trade.has_host()
    and @debt_change(trade.one.to, trade.one.id) == @debt_change(trade.one.from, trade.one.id)
    and @debt_change(trade.other.to, trade.other.id)
      == @debt_change(trade.other.from, trade.other.id)
    and @allows(trade)
}

// Announced tables, sharing the wait and everyone's first turn of the evening come first.
fn Planner.allows(self, trade: Trade) -> Bool {
  proved require trade.is_sound(@room)

  Trade { one, other } = trade
  not @announced_tables().any(table => table.members.has(one.id) or table.members.has(other.id))
    and (@waits_again(one.from, one.id)
      or @waits_again(other.from, other.id)
      or not (@waits_again(one.to, one.id) or @waits_again(other.to, other.id)))
    and @without_turn(one.to) + @without_turn(other.to)
      <= @without_turn(one.from) + @without_turn(other.from)
}

fn Planner.waits_again(self, group: Group, id: PersonId) -> Bool {
  group.size == 1 and @waited.has(id)
}

// How many of this group would still have had no practice tonight.
fn Planner.without_turn(self, group: Group) -> Size {
  proved require @room.knows(group)

  group.count(id => @tally.account(id).practiced_tonight == 0s and not @gives_turn(group, id))
}

fn Planner.owed(self, id: PersonId) -> Duration { @tally.account(id).owed() }

// What a whole round in this group would add to what the person is owed.
fn Planner.debt_change(self, group: Group, id: PersonId) -> Duration {
  proved require is_member(@room, group, id)

  if group.size == 1 { return 0s }
  guests = fairness.guests(@room, @tally, group)
  turns = fairness.choose_turns(guests, @half) else return 0s
  table = Table { number: 0, members: group, turns }
  var change = 0s
  for half in Half.all {
    role = tally.role(@room, table, half, id)
    if role.is_help { change += @half }
    if role.is_practice { change -= @half }
  }

  change
}

// What a trade would do to the score for fresh partners.
fn Planner.freshening(self, trade: Trade) -> Int {
  proved require trade.is_sound(@room)

  @freshness(trade.one.to, trade.one.id)
    + @freshness(trade.other.to, trade.other.id)
    - @freshness(trade.one.from, trade.one.id)
    - @freshness(trade.other.from, trade.other.id)
}

fn Planner.freshness(self, group: Group, id: PersonId) -> Int {
  proved require group.size <= 3
  claim -30_000 <= result <= 30_000

  group.sum(partner => if partner == id { 0 } else { @partner_score(id, partner) })
}

// `id` leaves the group `from` for the seat that `other` has in `theirs`.
fn Move.new(id: PersonId, from: Group, other: PersonId, theirs: Group) -> Move {
  claim result.id == id and result.from == from and result.to.has(id)
  claim every member in result.to { member == id or theirs.has(member) }
  claim if theirs.has(other) { result.to.size <= theirs.size }

  Move { id, from, to: after_move(theirs, other, id) }
}

fn Trade.has_host(self) -> Bool { @one.from.size == 1 or @other.from.size == 1 }

spec fn Trade.is_sound(self, room: Room) -> Bool {
  is_member(room, @one.from, @one.id)
    and is_member(room, @one.to, @one.id)
    and is_member(room, @other.from, @other.id)
    and is_member(room, @other.to, @other.id)
}

spec fn is_member(room: Room, group: Group, id: PersonId) -> Bool {
  room.knows(group) and group.size <= 3 and group.has(id)
}

// As with any trade, it's only made if it leaves both groups a language.
fn Search.trade_seats(edit self, a: PersonId, b: PersonId) {
  claim identical(@planner, old @planner) and has_same_seats(old @groups, @groups)

  one = Seat { group: @groups.find_where(group => group.has(a)) else return, occupant: a }
  other = Seat { group: @groups.find_where(group => group.has(b)) else return, occupant: b }
  if one.group != other.group and @gain(one, b) is not none and @gain(other, a) is not none {
    @trade([one, other])
  }
}
