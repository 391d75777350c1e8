// A pool with one license in each lot, given each lot's owner.
fn singles(owners: [Size]) -> Pool { Pool.new(owners.map(owner => Lot { owner, count: 1 })) }

fn Pool.taker(edit self, subsidiary: Size, usable: [Size]) -> Size {
  @group(subsidiary, BitSet.of(usable))
}

fn Pool.lots_of(self, group: Size) -> List<Size> { @groups[group].drawn_on.list() }

test "a flexible group moves along to make room" {
  var pool = Pool.new([Lot { owner: 0, count: 5 }, Lot { owner: 0, count: 3 }])
  flexible = pool.taker(0, [0, 1])
  picky = pool.taker(0, [0])
  expect pool.draw(flexible, 4) == 4
  expect pool.draw(picky, 9) == 4
  expect pool.release(flexible, 4) == [Share { lot: 1, licenses: 3 }, Share { lot: 0, licenses: 1 }]
  expect pool.draw(picky, 9) == 1
}

test "nothing is lent until lending opens, and then own lots come first" {
  var pool = singles([1, 0, 0])
  flexible = pool.taker(0, [1, 2])
  borrower = pool.taker(0, [0, 1])
  expect pool.draw(flexible, 1) == 1 and pool.draw(pool.taker(0, [0]), 1) == 0

  pool.open_lending()
  expect pool.draw(borrower, 1) == 1 and pool.loan_count == 0
  expect pool.draw(borrower, 1) == 1 and pool.loan_count == 1
}

test "a lot is reserved even if the waiting group could only use it by a swap" {
  var pool = singles([0, 0, 2])
  waiting = pool.taker(0, [0])
  stranger = pool.taker(1, [1])
  expect pool.draw(pool.taker(0, [0, 1]), 1) == 1 and pool.draw(pool.taker(0, [1, 2]), 1) == 1

  pool.open_lending()
  pool.reserve_for(waiting)
  expect pool.draw(stranger, 1) == 0
  expect pool.draw(waiting, 1) == 1
}

test "undo brings back what was drawn, and what was spare" {
  var pool = singles([0, 0])
  first = pool.taker(0, [0, 1])
  second = pool.taker(0, [0])
  expect pool.draw(first, 1) == 1

  mark = pool.mark()
  expect pool.draw(second, 2) == 1 and pool.draw(first, 1) == 0
  pool.undo(mark)
  expect pool.lots_of(first) == [0] and pool.lots_of(second).is_empty()
  expect pool.draw(first, 1) == 1
}

test "two subsidiaries that borrow from each other for nothing both give their loans back" {
  var pool = singles([0, 1])
  a = pool.taker(0, [0, 1])
  b = pool.taker(1, [0, 1])
  pool.move(Move { group: a, lot: 1, licenses: 1 })
  pool.move(Move { group: b, lot: 0, licenses: 1 })

  pool.return_loans()
  expect pool.lots_of(a) == [0] and pool.lots_of(b) == [1] and pool.loan_count == 0
}
