// Keeps people who have the same languages about level on the tally. The planner's score can't,
// since it hardly tells two debts apart once both are large. Such people can always take each
// other's seats, so this costs no table or seat.
part of planner

// Two people are about level while their tallies are within this many rounds of each other. With
// fewer, they'd trade seats so often that their partners would repeat.
const level_rounds = 3

// Someone, with their group before and after a trade.
type Move { id: PersonId, from: Group, to: Group }

// Two people who are alike take each other's seats.
type Trade { one: Move, other: Move }

// What the round after this one is likely to add to what each person is owed.
type Outlook = Map<PersonId, Duration>

// What a trade with `other` would do for someone who is owed more. The best one narrows their gap
// the most, and then gives the freshest partners. The id only breaks ties.
type Repair { narrowing: Duration, freshening: Int, other: PersonId }
Repair is Ordered

// A trade with `other` that only gives fresher partners. The best one does that the most.
type Refresh { freshening: Int, other: PersonId }
Refresh is Ordered

fn Planner.level(self, groups: [Group]) -> List<Group> {
  proved require every group in groups { is_workable(@room, group) }
  proved require every id: PersonId { seat_count(groups, id) <= 1 }
  claim has_same_seats(groups, result) and every group in result { is_workable(@room, group) }

  var search = Search { planner: self, groups }
  search.narrow_gaps()
  search.refresh_partners(search.groups.filter(group => not groups.has(group)).flatten())
  search.groups
}

// Starting with whoever is owed most, each person may trade with someone who is owed less.
fn Search.narrow_gaps(edit self) {
  claim identical(@planner, old @planner) and has_same_seats(old @groups, @groups)

  var outlook = @planner.outlook(@groups)
  for id in @groups.flatten().sorted_by(id => -@planner.owed(id)) {
    trades = @planner.trades(@groups, id, other => @planner.owed(other) < @planner.owed(id))
    other = trades.filter_map(trade => @planner.repair(trade, outlook)).max()?.other else continue
    @trade_seats(id, other)
    (outlook[id], outlook[other]) = (outlook.get(other) else 0s, outlook.get(id) else 0s)
  }
}

// Those whose partners have changed may find fresher ones in a seat that's just as good.
fn Search.refresh_partners(edit self, regrouped: [PersonId]) {
  claim identical(@planner, old @planner) and has_same_seats(old @groups, @groups)

  for id in regrouped {
    trades = @planner.trades(@groups, id, _ => true)
    other = trades.filter_map(trade => @planner.refresh(trade)).max()?.other else continue
    @trade_seats(id, other)
  }
}

// Those who wait now are due a seat in the next round, which may be better or worse than any now.
fn Planner.outlook(self, groups: [Group]) -> Outlook {
  proved require every group in groups { is_workable(@room, group) }
  proved require every id: PersonId { seat_count(groups, id) <= 1 }

  waited = groups.filter(group => group.size == 1).flatten()
  var next = Search { planner: Planner { ..self, waited }, groups }
  while next.best_swap() is some(swap) { next.trade(swap) }

  var outlook = Map<PersonId, Duration>()
  for group in next.groups {
    for id in group { outlook[id] = @debt_change(group, id) }
  }

  outlook
}

// The trades that someone could make with those of the `wanted` people who are like them.
fn Planner.trades(
  self,
  groups: [Group],
  id: PersonId,
  wanted: fn(PersonId) -> Bool,
) -> List<Trade> {
  proved require every group in groups { is_workable(@room, group) }
  claim every trade in result { trade.is_sound(@room) }

  own = groups.first_where(group => group.has(id)) else return []
  var trades = List<Trade>()
  for group in groups {
    invariant every trade in trades { trade.is_sound(@room) }

    for other in group {
      if group.has(id) or not wanted(other) { continue }
      if not @room.people[id].is_like(@room.people[other]) { continue }
      trades.push(Trade { one: Move(id, own, other, group), other: Move(other, group, id, own) })
    }
  }

  trades
}

// The trade's first person is owed more. Returns none if the two should stay where they are.
fn Planner.repair(self, trade: Trade, outlook: Outlook) -> Repair? {
  proved require trade.is_sound(@room)

  Trade { one, other } = trade
  gap = @owed(one.id) - @owed(other.id)
  if_kept = gap + @debt_change(one.from, one.id) - @debt_change(other.from, other.id)
  if @is_about_level(if_kept) or @can_put_off(trade, if_kept) { return none }

  if_traded = gap + @debt_change(one.to, one.id) - @debt_change(other.to, other.id)
  narrowing = if_kept - if_traded.abs()
  is_better = narrowing > 0s or (narrowing == 0s and trade.pays_off_next_round(outlook))
  if not is_better or not @allows(trade) { return none }
  Repair { narrowing, freshening: @freshening(trade), other: other.id }
}

fn Planner.round_length(self) -> Duration { 2 * @half }

fn Planner.is_about_level(self, gap: Duration) -> Bool { gap <= level_rounds * @round_length() }

// A wide gap only has to close by a round each evening. Once it has, the rest is left to a trade
// that leaves partners no less fresh.
fn Planner.can_put_off(self, trade: Trade, gap: Duration) -> Bool {
  proved require trade.is_sound(@room)

  at_start =
    (@owed_at_start.get(trade.one.id) else 0s) - (@owed_at_start.get(trade.other.id) else 0s)
  gap <= at_start - @round_length() and @freshening(trade) < 0
}

// An even exchange does as much for the tally as the host's table, so the next round decides
// between them. It pays off if the first person then gets the seat that leaves them owed less.
fn Trade.pays_off_next_round(self, outlook: Outlook) -> Bool {
  @has_host() and (outlook.get(@other.id) else 0s) < (outlook.get(@one.id) else 0s)
}

// Returns none unless partners would be fresher, and the tally no different for either of the two.
fn Planner.refresh(self, trade: Trade) -> Refresh? {
  proved require trade.is_sound(@room)

  freshening = @freshening(trade)
  if freshening <= 0 or trade.has_host() { return none }
  if @changes_debt(trade.one) or @changes_debt(trade.other) or not @allows(trade) { return none }
  Refresh { freshening, other: trade.other.id }
}

fn Planner.changes_debt(self, move: Move) -> Bool {
  proved require move.is_sound(@room)

  @debt_change(move.to, move.id) != @debt_change(move.from, move.id)
}

// Announced tables, sharing the wait and everyone's first turn of the evening come before leveling.
// So a trade may change who waits again or goes without a turn, but mustn't add to their number.
fn Planner.allows(self, trade: Trade) -> Bool {
  proved require trade.is_sound(@room)

  Trade { one, other } = trade
  not @announced_tables().any(table => table.members.has(one.id) or table.members.has(other.id))
    and @waiting_again(one.to) + @waiting_again(other.to)
      <= @waiting_again(one.from) + @waiting_again(other.from)
    and @without_turn(one.to) + @without_turn(other.to)
      <= @without_turn(one.from) + @without_turn(other.from)
}

// How many of this group would start a second round running with the host.
fn Planner.waiting_again(self, group: Group) -> Size {
  if group is [id] and @waited.has(id) { 1 } else { 0 }
}

// How many of this group would still have had no practice tonight.
fn Planner.without_turn(self, group: Group) -> Size {
  proved require @room.knows(group)

  group.count(id => @tally.account(id).practiced_tonight == 0s and not @gives_turn(group, id))
}

fn Planner.owed(self, id: PersonId) -> Duration { @tally.account(id).owed() }

// What a whole round in this group would add to what the person is owed.
fn Planner.debt_change(self, group: Group, id: PersonId) -> Duration {
  proved require is_member(@room, group, id)

  if group.size == 1 { return 0s }
  guests = guest_list.of(@room, @tally, group)
  turns = fairness.choose_turns(guests, @half) else return 0s
  table = Table { number: 0, members: group, turns }
  var change = 0s
  for half in Half.all {
    role = tally.role(@room, table, half, id)
    if role.is_help { change += @half }
    if role.is_practice { change -= @half }
  }

  change
}

// What a trade would do to the score for fresh partners.
fn Planner.freshening(self, trade: Trade) -> Int {
  proved require trade.is_sound(@room)

  @freshness(trade.one.to, trade.one.id)
    + @freshness(trade.other.to, trade.other.id)
    - @freshness(trade.one.from, trade.one.id)
    - @freshness(trade.other.from, trade.other.id)
}

fn Planner.freshness(self, group: Group, id: PersonId) -> Int {
  proved require group.size <= 3
  claim -30_000 <= result <= 30_000

  group.sum(partner => if partner == id { 0 } else { @partner_score(id, partner) })
}

// `id` leaves the group `from` for the seat that `other` has in `theirs`.
fn Move.new(id: PersonId, from: Group, other: PersonId, theirs: Group) -> Move {
  claim result.id == id and result.from == from and result.to.has(id)
  claim every member in result.to { member == id or theirs.has(member) }
  claim if theirs.has(other) { result.to.size <= theirs.size }

  Move { id, from, to: after_move(theirs, other, id) }
}

fn Trade.has_host(self) -> Bool { @one.from.size == 1 or @other.from.size == 1 }

spec fn Trade.is_sound(self, room: Room) -> Bool { @one.is_sound(room) and @other.is_sound(room) }

spec fn Move.is_sound(self, room: Room) -> Bool {
  is_member(room, @from, @id) and is_member(room, @to, @id)
}

spec fn is_member(room: Room, group: Group, id: PersonId) -> Bool {
  room.knows(group) and group.size <= 3 and group.has(id)
}

// As with any trade, it's only made if it leaves both groups a language.
fn Search.trade_seats(edit self, a: PersonId, b: PersonId) {
  claim identical(@planner, old @planner) and has_same_seats(old @groups, @groups)

  one = Seat { group: @groups.find_where(group => group.has(a)) else return, occupant: a }
  other = Seat { group: @groups.find_where(group => group.has(b)) else return, occupant: b }
  if one.group != other.group and @gain(one, b) is not none and @gain(other, a) is not none {
    @trade([one, other])
  }
}
