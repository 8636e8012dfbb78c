// The record of a search, at one byte for each move, from which any schedule can be worked out.
//
// A round begins with a seed for each kitchen that the round before it discovered, and goes on with
// an entry for each move that it makes. Every entry has the set of cooks who were queued to move
// next from there. Moves are made in the order that they were queued, so a round's nth move comes
// from the nth cook in its entries, and counting takes the place of a pointer back.
//
// The first round's one seed is the start. No other seed counts as a discovery.
import ./kitchen { Bits }
import ./level { CookId, max_cooks }

// A set of cooks, and `new_bit` if the move discovered a kitchen.
pub type Entry = u8

pub const new_bit: Entry = 1 << max_cooks
pub const cook_bits: Entry = new_bit - 1

// A move is known by the position of its entry.
pub type Move = Int

// The cooks who move in each round of a schedule. Each round after the first costs an interruption.
// The first has no moves if the schedule begins with one.
pub type Route = List<List<CookId>>

// A kitchen and the cooks who were queued there make a visit. Visits are taken in groups of up to
// this many, and all of a group's moves are made before any kitchen that they lead to is counted.
pub const group_size = 32

data Round { first_seed: Int, first_move: Move }

pub type Trail { pub entries: List<Entry>, rounds: List<Round> }

pub fn Trail.new(first_movers: Bits) -> Trail {
  Trail { entries: [first_movers | new_bit], rounds: [Round { first_seed: 0, first_move: 1 }] }
}

// How many interruptions the moves of the current round have cost.
pub fn Trail.round(self) -> Size { @rounds.size - 1 }

// Starts a round with seeds for the last few discoveries, which will be the next entries. Any
// earlier discoveries get empty seeds.
pub fn Trail.add_round(edit self, seed_count: Size) {
  all = @discoveries_since(@rounds[@round()].first_seed)
  @rounds.push(Round { first_seed: @entries.size, first_move: @entries.size + all })
  @entries.grow_by(all - seed_count, 0)
}

// How many kitchens this move and the later ones discovered.
pub fn Trail.discoveries_since(self, move: Move) -> Int { count(@entries[move..], :discoveries) }

// The move that made one of the discoveries since `first`, which are counted from 0.
pub fn Trail.discoverer(self, first: Move, number: Int) -> Move {
  @skip(first, number + 1, :discoveries) - 1
}

// The schedule that ends with this move of the current round.
pub fn Trail.route(self, last: Move) -> Route {
  var route = Route(), move = last
  for number, round in reverse @rounds {
    var cooks = List<CookId>(), cursor = @cursor(round, move)
    while cursor.at >= round.first_move {
      cooks.push(cursor.go_to_source(@entries, cursor.at - round.first_move))
    }

    route.push(cooks.reversed())
    if number > 0 {
      move = @discoverer(@rounds[number - 1].first_seed, cursor.at - round.first_seed)
    }
  }

  route.reverse()
  route
}

// The moves whose routes have these many moves in each round. They're always next to each other.
pub data Band { lengths: List<Size>, first: Move, end: Move }

// The band of a move of the current round. The end of it may not have been made yet.
pub fn Trail.band(self, move: Move) -> Band {
  lengths: List<Size> = @route(move).map(cooks => cooks.size)
  var first = 0, end = 1
  for number, round in @rounds {
    if number > 0 {
      before = count(@entries[@rounds[number - 1].first_seed..first], :discoveries)
      size = count(@entries[first..end], :discoveries)
      (first, end) = (round.first_seed + before, round.first_seed + before + size)
    }

    var cursor = @cursor(round, first)
    for _ in 0..lengths[number] {
      cursor = Cursor {
        at: first,
        queued: cursor.queued + count(@entries[cursor.at..first], :cooks),
      }

      size = count(@entries[first..end], :cooks)
      (first, end) = (round.first_move + cursor.queued, round.first_move + cursor.queued + size)
    }
  }

  Band { lengths, first, end }
}

// The first move of the group of visits that this move of the current round belongs to. A group is
// short only if the queue was.
pub fn Trail.start_of_group(self, move: Move) -> Move {
  round = @rounds[@round()]
  var source = @cursor(round, move)
  _ = source.go_to_source(@entries, move - round.first_move)

  var front = round.first_seed, next_move = round.first_move
  loop {
    queued = count(@entries[front..min(next_move, @entries.size)], :visits)
    end = @skip(front, if queued < group_size { queued } else { whole_groups(queued) }, :visits)
    if source.at < end {
      start = @skip(front, whole_groups(count(@entries[front..source.at], :visits)), :visits)
      return next_move + count(@entries[front..start], :cooks)
    }

    next_move += count(@entries[front..end], :cooks)
    front = end
  }
}

fn whole_groups(visits: Int) -> Int { visits - visits % group_size }

// An entry, and how many cooks its round had queued before it.
data Cursor { at: Int, queued: Int }

fn Trail.cursor(self, round: Round, at: Int) -> Cursor {
  Cursor { at, queued: count(@entries[round.first_seed..at], :cooks) }
}

// Goes back to the entry that queued the round's move with this number, and returns its cook.
fn Cursor.go_to_source(edit self, entries: [Entry], number: Int) -> CookId {
  while @queued > number {
    stride = (@queued - number).ceil_div(max_cooks)  // This can't overshoot.
    @queued -= count(entries[@at - stride..@at], :cooks)
    @at -= stride
  }

  var cooks = entries[@at] & cook_bits
  for _ in @queued..number { cooks &= cooks - 1 }
  CookId(cooks.trailing_zeros())
}

pub fn count_discoveries(entries: [Entry]) -> Int { count(entries, :discoveries) }

type Counted = cooks | visits | discoveries

// Returns the position just past that many visits or discoveries. An entry has at most one.
fn Trail.skip(self, from: Int, how_many: Int, what: Counted) -> Int {
  var at = from, left = how_many
  while left > 0 {
    (at, left) = (at + left, left - count(@entries[at..at + left], what))
  }

  at
}

// A part's sum fits in 16 bits, which lets a vector add many at once.
simd fn count(entries: [Entry], what: Counted) -> Int {
  var total = 0
  for part in entries.chunks(4096) {
    var sum: u16 = 0
    match what {
      :cooks => for entry in part { sum = sum +% u16.wrap((entry & cook_bits).count_ones()) }
      :visits => for entry in part { sum = sum +% u16.wrap(Int(entry & cook_bits != 0)) }
      :discoveries => for entry in part { sum = sum +% u16(entry >> max_cooks) }
    }

    total += sum
  }

  total
}
