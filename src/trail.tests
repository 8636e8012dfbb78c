import random

// A made-up visit, which keeps its whole route where a trail keeps a byte.
data Visit { route: Route, cooks: Bits }

fn some_cooks(edit rng: random.Rng) -> Bits {
  match rng.below(8) {
    0..=2 => 0
    3 => u8(rng.below(32))
    else => u8(1) << rng.below(max_cooks)
  }
}

// Makes up a round of a search, and checks what the trail says of each move. Returns the routes of
// the moves that discovered something.
fn check_round(edit trail: Trail, take seeds: List<Visit>, edit rng: random.Rng) -> List<Route> {
  var queue = Deque.of(seeds.filter(visit => visit.cooks != 0)), discoveries = List<Route>()
  var moves = List<(Move, Route, Move)>(), discoverers = List<Move>()
  first_move = trail.entries.size
  while not queue.is_empty() {
    group_start = trail.entries.size
    for _ in 0..min(queue.size, group_size) {
      visit = queue.pop_front() else panic("the queue is long enough")
      for cook in 0..max_cooks {
        if (visit.cooks >> cook) & 1 == 0 { continue }
        var route = visit.route
        route[trail.round()].push(CookId(cook))
        moves.push((trail.entries.size, route, group_start))
        cooks = if moves.size < 150 { some_cooks(edit rng) } else { 0 }
        if cooks != 0 { queue.push_back(Visit { route, cooks }) }
        is_new = rng.below(2) == 0
        if is_new {
          discoveries.push(route)
          discoverers.push(trail.entries.size)
        }

        trail.entries.push(if is_new { cooks | new_bit } else { cooks })
      }
    }
  }

  for (move, route, group_start) in moves {
    expect trail.route(move) == route and trail.start_of_group(move) == group_start
    lengths: List<Size> = route.map(cooks => cooks.size)
    alike = moves.filter(other => other.1.map(cooks => Size(cooks.size)) == lengths)
    expect trail.band(move) == Band { lengths, first: alike[0].0, end: alike[0].0 + alike.size }
  }

  for number, move in discoverers {
    expect trail.discoverer(first_move, number) == move
    expect trail.discoveries_since(move) == discoverers.size - number
  }

  discoveries
}

test "counting finds the same routes, groups and bands as keeping them does" (seed: u64) {
  var rng = random.new(seed), trail = Trail.new(0b11101)
  var seeds: List<Visit> = [Visit { route: [[]], cooks: 0b11101 }]
  for round in 0..3 {
    var routes = check_round(edit trail, seeds, edit rng)
    if round == 0 { routes.insert(0, [[]]) }  // The start is a discovery too.
    seeds = routes.map(route => Visit { route: route + [[]], cooks: some_cooks(edit rng) })
    trail.add_round(seeds.size)
    for visit in seeds { trail.entries.push(visit.cooks) }
  }
}
