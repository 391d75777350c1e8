// Covers one product's servers with core licenses.
//
// Servers that can be completed go first, the nearest to complete before the rest. The cores that
// are left are then held for the other servers, which stay uncovered but have fewer to buy.

import ./rules { Grant }
import ./seating { Market, Seating }

// Rearranging can gain a single core in each round, for as many rounds as a server has cores. This
// lets that finish on a real server, and keeps an absurd one from stalling the search.
const max_rearranging_rounds = 2000

// The installations on one server.
type Server = List<Size>

// For each of those, its group and how many cores it lacks and has.
type Shape = List<(Size, Int, Int)>

// An uncovered installation, and its server's place in the order of supply.
type Waiter { place: Size, need: Size }

// Each group's waiters, in that order.
type Waiting = Map<Size, Deque<Waiter>>

// The next waiter to look at in a group's queue.
type Head { place: Size, group: Size, at: Size }

// Covers one subsidiary's servers with its own licenses.
pub fn cover_alone(market: Market) -> List<Grant> {
  var seating = Seating.new(market)
  servers = list_nearest_first(seating)
  var rounds_left = max_rearranging_rounds
  while improve(edit seating, servers, edit rounds_left) {}

  seating.into_grants()
}

// Covers more by lending. Whatever the subsidiaries' own grants cover stays covered.
pub fn cover_with_loans(market: Market, own_grants: [Grant]) -> List<Grant> {
  var seating = Seating.resume(market, own_grants)
  lend(edit seating, Set())
  seating.into_grants()
}

// Takes back the loans that their owners need, and supplies the owners' servers with them.
pub fn recall_outright(edit seating: Seating) {
  servers = list_nearest_first(seating)
  by_device = Map.of(servers, server => (seating.needs[server[0]].device, copy server))
  seating.recall_outright(servers.flat_map(server => copy server), (edit now, need) => {
    _ = supply(edit now, by_device[now.needs[need].device])
  })
}

// Covers more by lending and moving licenses, and uncovers nothing. The installations at the
// `promised` positions are completed first.
pub fn lend(edit seating: Seating, promised: Set<Size>) {
  servers = list_nearest_first(seating).sorted_by(server => {
    not server.any(
      need => not seating.is_covered(need) and promised.has(seating.needs[need].position)
    )
  })

  // Cores that cover nothing yet go back, since with a loan they may complete a different server.
  uncovered = servers.filter(server => covered_on(seating, server).is_empty())
  seats = uncovered.map(server => seats_on(seating, server))
  for server in uncovered { clear(edit seating, server) }

  // Covering an installation may free its subsidiary's other licenses to be lent.
  loop {
    seating.open_lending()
    if not complete(edit seating, servers) { break }
  }

  // Those that completed nothing return to where they were, which left their owner least to buy.
  var returning = List<Size>()
  for at, server in uncovered {
    if covered_on(seating, server).is_empty() { returning.extend(seats[at]) }
  }

  for seat in returning.sorted_by(at => not seating.seats[at].is_held()) { seating.add_again(seat) }

  var rounds_left = max_rearranging_rounds
  loop {
    seating.open_lending()
    if not improve(edit seating, servers, edit rounds_left) { break }
  }
}

// The servers, beginning with those that the fewest shared cores would complete. In a tie, the one
// with more versions to buy for goes first. Those whose loans were recalled come before them all.
fn list_nearest_first(seating: Seating) -> List<Server> {
  needs = List.filled_by(seating.needs.size, at => Size(at))
  servers = needs.group_by(need => seating.needs[need].device).values()
  servers.sorted_by(server => {
    most = server.map(need => seating.needs[need].missing).max() else 0
    (not server.any(need => seating.needs[need].has_lost_loan), most, -missing(seating, server))
  })
}

fn improve(edit seating: Seating, servers: [Server], edit rounds_left: Int) -> Bool {
  if complete(edit seating, servers) or top_up(edit seating, servers) { return true }
  if rounds_left == 0 { return false }

  rounds_left -= 1
  rearrange(edit seating, servers)
}

// The cores that would have to be bought for it.
fn missing(seating: Seating, server: Server) -> Int {
  server.sum(need => if seating.needs[need].is_copy { 0 } else { seating.needs[need].missing })
}

fn covered_on(seating: Seating, server: Server) -> List<Size> {
  server.filter(need => seating.is_covered(need))
}

fn seats_on(seating: Seating, server: Server) -> List<Size> {
  Set.of(server.flat_map(need => seating.needs[need].seats)).keys()
}

// Gives cores only where they cover another installation, and returns whether they did anywhere.
fn complete(edit seating: Seating, servers: [Server]) -> Bool {
  var refused = Set<Shape>(), has_improved = false
  for server in servers {
    if missing(seating, server) == 0 { continue }

    shape = shape_of(seating, server)
    if refused.has(shape) { continue }

    covered = covered_on(seating, server)
    is_kept = seating.attempt((edit trial) => {
      clear(edit trial, server)
      _ = supply(edit trial, server)
      for seat in seats_on(trial, server) {
        if not trial.seats[seat].members.any(need => trial.is_covered(need)) { trial.remove(seat) }
      }

      covered.all(need => trial.is_covered(need)) and covered_on(trial, server).size > covered.size
    })

    if is_kept { has_improved = true } else { refused.add(shape) }
  }

  has_improved
}

// Gives every server what cores it can have, and returns whether there were any.
fn top_up(edit seating: Seating, servers: [Server]) -> Bool {
  var has_improved = false
  for server in servers {
    if supply(edit seating, server) { has_improved = true }
  }

  has_improved
}

// A server that runs several versions can share cores between them, or have licenses for each. This
// changes between the two where that makes room for other servers, and returns whether it did.
fn rearrange(edit seating: Seating, servers: [Server]) -> Bool {
  var waiting = list_waiting(seating, servers)
  var refused = Set<Shape>(), has_improved = false
  for server in servers {
    if server.all(need => seating.needs[need].kind == seating.needs[server[0]].kind) { continue }
    shape = shape_of(seating, server)
    if refused.has(shape) { continue }

    is_kept =
      [true, false].any(goes_first => resupply(edit seating, server, servers, waiting, goes_first))
    if is_kept {
      has_improved = true
      drop_covered(seating, edit waiting)
    } else {
      refused.add(shape)
    }
  }

  has_improved
}

fn list_waiting(seating: Seating, servers: [Server]) -> Waiting {
  var waiting = Waiting()
  for place, server in servers {
    for need in server {
      if seating.is_covered(need) { continue }
      waiting.get_or_insert(seating.needs[need].group, Deque()).push_back(Waiter { place, need })
    }
  }

  waiting
}

fn drop_covered(seating: Seating, edit waiting: Waiting) {
  for _, edit queue in waiting {
    while queue.first() is some(waiter) and seating.is_covered(waiter.need) {
      _ = queue.pop_front()
    }
  }
}

// Supplies the waiting servers in order, but looks only at the groups that there's room for.
fn supply_waiting(edit seating: Seating, servers: [Server], waiting: Waiting, except: Server) {
  var heads = Heap<Head>()
  for group, queue in waiting {
    if queue.first() is some(first) and seating.has_room(group) {
      heads.push(Head { place: first.place, group, at: 0 }, is_earlier)
    }
  }

  while heads.pop(is_earlier) is some(head) {
    if not seating.has_room(head.group) { continue }
    if servers[head.place][0] != except[0] { _ = supply(edit seating, servers[head.place]) }
    next = waiting[head.group].get(head.at + 1) else continue
    heads.push(Head { ..head, place: next.place, at: head.at + 1 }, is_earlier)
  }
}

fn is_earlier(a: Head, b: Head) -> Bool { a.place < b.place }

// Takes a server's cores back, and supplies it again before or after the waiting servers. That
// stands only if there's less to buy, and none of the server's installations is worse off.
fn resupply(
  edit seating: Seating,
  server: Server,
  servers: [Server],
  waiting: Waiting,
  goes_first: Bool,
) -> Bool {
  to_buy = seating.to_buy
  lacked = server.map(need => (need, seating.needs[need].missing))
  seating.attempt((edit trial) => {
    clear(edit trial, server)
    if goes_first { _ = supply(edit trial, server) }
    supply_waiting(edit trial, servers, waiting, except: server)
    _ = supply(edit trial, server)
    trial.to_buy < to_buy and lacked.all(((need, was)) => trial.needs[need].missing <= was)
  })
}

// Many servers have the same shape, and a search that failed for one would fail for the next.
fn shape_of(seating: Seating, server: Server) -> Shape {
  server.map(at => {
    need = seating.needs[at]
    held = need.seats.sum(seat => seating.seats[seat].licenses)
    (need.group, need.missing, held)
  })
}

// Gives one server what cores it can have, beginning with licenses that serve most of its
// versions at once. Returns whether there were any.
fn supply(edit seating: Seating, server: Server) -> Bool {
  can_gain = server.any(need => {
    not seating.is_covered(need) and seating.has_room(seating.needs[need].group)
  })

  if not can_gain { return false }

  before = missing(seating, server)
  widest_first = seating.reaches(server).sorted_by(reach => {
    -reach.members.count(need => not seating.needs[need].is_copy)
  })

  for reach in widest_first {
    loop {
      short = reach.members.filter(need => not seating.is_covered(need))
      wanted = short.map(need => seating.needs[need].missing).min() else break
      if seating.add(short, wanted) < wanted { break }
    }
  }

  missing(seating, server) < before
}

fn clear(edit seating: Seating, server: Server) {
  for need in server {
    while seating.needs[need].seats.last() is some(seat) { seating.remove(seat) }
  }
}
