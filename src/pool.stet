// Shares out licenses among groups of interchangeable takers. When nothing that a group can use is
// spare, other groups move along to make room, as in a maximum flow.
//
// A lot is one entitlement's licenses. Lots, groups and subsidiaries are all known by number.

part chains

import bitset { BitSet }

pub data Lot { owner: Size, count: Int }

// Some licenses of one lot.
pub data Share { lot: Size, licenses: Int }

// The lots that someone can use, parted into their own subsidiary's and the rest.
type Choices { own: BitSet = BitSet.new(), others: BitSet = BitSet.new() }

// Takers in one subsidiary that can use the same lots.
type Group { subsidiary: Size, choices: Choices, drawn_on: BitSet = BitSet.new() }

type Move { group: Size, lot: Size, licenses: Int }

// A lot that a search has reached. Its taker would be a group that draws on an earlier visit's lot,
// or else the group that began the search.
type Visit { lot: Size, is_loan: Bool, from_visit: Size? }

// Who may move onto another subsidiary's lot.
type Lending = to_nobody | to_anyone | in_place_of_a_loan

// A state that `undo` can go back to.
pub type Mark { move_count: Size, stuck: List<u64> }

pub type Pool {
  lots: List<Lot>,
  spare: List<Int>,
  drawn: List<Map<Size, Int>>,  // For each lot, how many licenses each group has.
  // For each lot, all that its groups may move onto, so searches needn't visit each.
  exits: List<Choices>,
  stale_exits: BitSet = BitSet.new(),  // Lots whose exits have to be worked out again.
  groups: List<Group> = [],
  group_numbers: Map<(Size, List<u64>), Size> = Map(),
  lending: Lending = :to_nobody,
  reserved: BitSet = BitSet.new(),  // Lots that their owners still need.
  // A bit for each full lot in which no room can be made, so that searches skip it. Most of a large
  // run is spent in those searches, so they read and mark it in place, a word at a time.
  stuck: List<u64>,
  moves: List<Move> = [],
  pub readonly loan_count: Int = 0,
}

// Among the lots that would do equally well, a group is given the earliest.
pub fn Pool.new(take lots: List<Lot>) -> Pool {
  Pool {
    spare: lots.map(lot => lot.count),
    drawn: lots.map(_ => Map<Size, Int>()),
    exits: lots.map(_ => Choices {}),
    stuck: List.filled(lots.size.ceil_div(64), 0),
    lots,
  }
}

// The group for a subsidiary's takers that can use just these lots.
pub fn Pool.group(edit self, subsidiary: Size, usable: BitSet) -> Size {
  number = @group_numbers.get_or_insert((subsidiary, copy usable.key()), @groups.size)
  if number == @groups.size {
    own = BitSet.of(usable.list().filter(lot => @lots[lot].owner == subsidiary))
    var others = copy usable
    others.remove_all(own)
    @groups.push(Group { subsidiary, choices: Choices { own, others } })
  }

  number
}

// Whether the group could draw a license.
pub fn Pool.has_room(edit self, group: Size) -> Bool { @find_path(group) is not none }

// Gives the group as many of the wanted licenses as it can have without any other group losing
// one, and returns how many that is.
pub fn Pool.draw(edit self, group: Size, wanted: Int) -> Int {
  var drawn = 0
  while drawn < wanted {
    path = @find_path(group) else break
    drawn += @shift(path, wanted - drawn)
  }

  drawn
}

// Gives the group licenses that are spare in a lot, whether or not lending is open.
pub fn Pool.place(edit self, group: Size, lot: Size, licenses: Int) {
  @move(Move { group, lot, licenses })
}

pub fn Pool.count_drawn(self, group: Size, lot: Size) -> Int { @drawn[lot].get(group) else 0 }

pub fn Pool.is_loan(self, group: Size, lot: Size) -> Bool { @groups[group].choices.others.has(lot) }

// Moves other groups along until the wanted licenses are spare in a lot, and returns how many the
// subsidiary can then have.
pub fn Pool.make_room(edit self, subsidiary: Size, lot: Size, wanted: Int) -> Int {
  group = @group(subsidiary, BitSet.of([lot]))
  room = @draw(group, wanted)
  _ = @release(group, room)
  room
}

// Changes as many of a group's licenses as it can for those of one lot.
pub fn Pool.move_onto(edit self, group: Size, subsidiary: Size, lot: Size, wanted: Int) {
  own = @groups[group].choices.own
  if wanted == 0 or not (own.has(lot) or @is_loan(group, lot)) { return }

  // The group's other lots would then make room for their owner's waiting groups, and may be lent.
  if @reserved.has(lot) and not @reserved.has_all(own) { return }

  mark = @mark()
  _ = @release(group, wanted)
  room = @make_room(subsidiary, lot, wanted)
  if room > 0 { @place(group, lot, room) }
  if room == 0 or room + @draw(group, wanted - room) < wanted { @undo(mark) }
}

// Removes from the pool, for good, some licenses that a group has in a lot, and returns how many.
pub fn Pool.take_out(edit self, group: Size, lot: Size, wanted: Int) -> Int {
  licenses = min(wanted, @count_drawn(group, lot))
  if licenses > 0 { @apply(Move { group, lot, licenses: -licenses }) }
  @spare[lot] -= licenses
  licenses
}

// Takes licenses back from a group that has them, and says which. It begins with the `first` lot,
// and then the group's loans.
pub fn Pool.release(edit self, group: Size, licenses: Int, first: Size? = none) -> List<Share> {
  var shares = List<Share>(), left = licenses
  while left > 0 {
    has_first = first is some(chosen) and @groups[group].drawn_on.has(chosen)
    lot = (if has_first { first } else { none })
      else @borrowed_by(group).last()
      else @groups[group].drawn_on.last()
      else panic("a group only releases what it has drawn")
    share = Share { lot, licenses: min(left, @drawn[lot][group]) }
    @move(Move { group, lot, licenses: -share.licenses })
    shares.push(share)
    left -= share.licenses
  }

  @stuck.fill(0)
  shares
}

pub fn Pool.mark(self) -> Mark { Mark { move_count: @moves.size, stuck: @stuck } }

// Undoes every draw and release since the mark. Lending mustn't have changed meanwhile.
pub fn Pool.undo(edit self, take mark: Mark) {
  for move in reverse @moves.split_off(mark.move_count) {
    @apply(Move { ..move, licenses: -move.licenses })
  }

  @stuck = mark.stuck
}

// Lets groups borrow from now on, apart from the lots that are then reserved again.
pub fn Pool.open_lending(edit self) {
  @set_lending(:to_anyone)
  @reserved.clear()
  @stuck.fill(0)
}

// Stops loans from the lots in which a waiting group could find room.
pub fn Pool.reserve_for(edit self, waiting: Size) {
  if @lending is :to_nobody { return }

  @reserved.add_all(@room_for(waiting))
  @stuck.fill(0)
}

// A lot of its own subsidiary's in which a waiting group could find room, and that's lent. One that
// the group could use itself comes first. chains.stet also looks through the lots that are
// borrowed.
pub fn Pool.find_own_lent_lot(self, waiting: Size) -> Size? {
  lots = @room_for(waiting).list().sorted_by(lot => not @groups[waiting].choices.own.has(lot))
  lots.first_where(lot => @drawn[lot].any((group, _) => @is_loan(group, lot)))
}

// The subsidiary's own lots that a group could use, whether directly or by having the subsidiary's
// other groups move along. It leaves out those that are reserved already.
fn Pool.room_for(self, waiting: Size) -> BitSet {
  var found = copy @reserved, todo: List<Size> = [waiting]
  while todo.pop() is some(group) {
    if found.has_all(@groups[group].choices.own) { continue }
    for lot in @groups[group].choices.own.list() {
      if not found.add(lot) { continue }
      for other, _ in @drawn[lot] {
        if @groups[other].choices.own.has(lot) { todo.push(other) }
      }
    }
  }

  found.remove_all(@reserved)
  found
}

// Moves borrowers onto their own subsidiaries' licenses wherever room can be made with no new loan.
// That includes a license that's lent, if its borrower could have another instead.
pub fn Pool.return_loans(edit self) {
  @set_lending(:in_place_of_a_loan)
  loop {
    before = @loan_count
    for group in 0..@groups.size {
      for lot in @borrowed_by(group).list() {
        // The loan goes back first, in case it would do for whoever has what this group could use.
        borrowed = copy @drawn[lot].get(group) else continue
        @move(Move { group, lot, licenses: -borrowed })
        @stuck.fill(0)
        replaced = @draw(group, borrowed)
        @move(Move { group, lot, licenses: borrowed - replaced })
      }
    }

    if @loan_count == before { return }
  }
}

fn Pool.set_lending(edit self, lending: Lending) {
  if lending != @lending { _ = @stale_exits.add_range(0, @lots.size) }
  @lending = lending
}

// Whether the group may leave a lot that it draws on for a loan, or with no lot, take one more.
fn Pool.may_borrow(self, group: Size, leaving: Size?) -> Bool {
  match @lending {
    :to_nobody => false
    :to_anyone => true
    :in_place_of_a_loan => leaving is some(lot) and @groups[group].choices.others.has(lot)
  }
}

fn Pool.borrowed_by(self, group: Size) -> BitSet {
  var lots = copy @groups[group].drawn_on
  lots.retain_all(@groups[group].choices.others)
  lots
}

// Searches breadth first for moves that give the group one more license. It tries every move onto
// a group's own lots before the next loan. The lots that it visits are stuck unless it finds some.
fn Pool.find_path(edit self, start: Size) -> List<Move>? {
  var visits = List<Visit>()

  // These say whose moves to try next. The start is at -1, just before the visits.
  var next_own = -1, next_loan = -1
  loop {
    is_loan = next_own == visits.size
    if is_loan and (@lending is :to_nobody or next_loan == visits.size) { return none }
    from_visit = Size.of(if is_loan { next_loan } else { next_own })
    if is_loan { next_loan += 1 } else { next_own += 1 }

    from = from_visit.map(at => visits[at].lot)
    if from is some(lot) and @stale_exits.has(lot) { @refresh_exits(lot) }
    if is_loan and from is none and not @may_borrow(start, none) { continue }

    choices = if from is some(lot) { @exits[lot] } else { @groups[start].choices }
    barred: [u64] = if is_loan or @is_outside_reserve(start, from) { @reserved.key() } else { [] }
    for at, word in (if is_loan { choices.others } else { choices.own }).key() {
      var unseen = word & ~@stuck[at] & ~(barred.get(at) else 0)
      while unseen != 0 {
        lot = 64 * at + Int(unseen.trailing_zeros())
        visits.push(Visit { lot, is_loan, from_visit })
        if @spare[lot] > 0 {
          for visit in visits { @stuck[visit.lot / 64] &= ~(1 << (visit.lot % 64)) }

          return @trace_back(start, visits)
        }

        @stuck[at] |= 1 << (lot % 64)
        unseen &= unseen - 1
      }
    }
  }
}

// Room that can be made in a reserved lot is for its owner's waiting groups. So a path can begin
// among such lots, but can't enter them later. Nor can a group that has other lots of its own,
// since those would then make room too, and may be lent.
fn Pool.is_outside_reserve(self, start: Size, from: Size?) -> Bool {
  if from is some(lot) { return not @reserved.has(lot) }
  not @reserved.has_all(@groups[start].choices.own)
}

fn Pool.refresh_exits(edit self, lot: Size) {
  @stale_exits.remove(lot)
  var exits = Choices {}
  for group, _ in @drawn[lot] {
    exits.own.add_all(@groups[group].choices.own)
    if @may_borrow(group, lot) { exits.others.add_all(@groups[group].choices.others) }
  }

  @exits[lot] = exits
}

// The moves for one license, from the spare lot in the last visit back to `start`.
fn Pool.trace_back(self, start: Size, visits: [Visit]) -> List<Move> {
  var path = List<Move>(), visit = visits[visits.size - 1]
  while visit.from_visit is some(earlier) {
    group = @find_mover(visits[earlier].lot, visit)
    path.push(Move { group, lot: visit.lot, licenses: 1 })
    visit = visits[earlier]
    path.push(Move { group, lot: visit.lot, licenses: -1 })
  }

  path.push(Move { group: start, lot: visit.lot, licenses: 1 })
  path
}

// A group that draws on one lot, and can move to a visited one.
fn Pool.find_mover(self, from: Size, to: Visit) -> Size {
  for group, _ in @drawn[from] {
    choices = @groups[group].choices
    if to.is_loan and not @may_borrow(group, from) { continue }
    if (if to.is_loan { choices.others } else { choices.own }).has(to.lot) { return group }
  }

  panic("a lot's exits are its groups' choices")
}

// Sends as many of the wanted licenses along a path as it can carry, and returns how many.
fn Pool.shift(edit self, path: [Move], wanted: Int) -> Int {
  var licenses = min(wanted, @spare[path[0].lot])
  for move in path {
    if move.licenses < 0 { licenses = min(licenses, @drawn[move.lot][move.group]) }
  }

  for move in path { @move(Move { ..move, licenses: move.licenses * licenses }) }

  licenses
}

fn Pool.move(edit self, move: Move) {
  @apply(move)
  @moves.push(move)
}

fn Pool.apply(edit self, move: Move) {
  Move { group, lot, licenses } = move
  @spare[lot] -= licenses
  if @groups[group].choices.others.has(lot) { @loan_count += licenses }

  @drawn[lot].get_or_insert(group, 0) += licenses
  if @drawn[lot][group] == 0 {
    _ = @drawn[lot].swap_remove(group)
    @groups[group].drawn_on.remove(lot)
    @stale_exits.add(lot)
  } else if @groups[group].drawn_on.add(lot) {
    @exits[lot].own.add_all(@groups[group].choices.own)
    if @may_borrow(group, lot) { @exits[lot].others.add_all(@groups[group].choices.others) }
  }
}
