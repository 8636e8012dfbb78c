// Cooks who share a recipe can trade records without changing what can happen next, or what it
// costs. So a search need only follow the kitchens in which their records are sorted, and can count
// each of those as all the kitchens that sort to it. With five such cooks, that's up to 120.
// They need the same steps under the hat, too.
part proofs/trading

import cpu/simd512
import ./dinner { cost }
import ./kitchen { Kitchen, circles_ignore_the_others, keeping_ignores_the_others, share_a_recipe }
import ./layout { Layout }
import ./level { CookId, Level, ToolId, max_cooks }
import ./machine { Block, bits_at, bits_of, block_size, placed, with_marks }

// Two cooks who share a recipe, and where their records are.
data Pair { cooks: [CookId; 2], positions: [u64; 2], mask: u64 }

pub type Symmetry {
  swaps: List<Pair> = [],      // Putting each of these pairs in order, in turn, sorts a kitchen.
  neighbors: List<Pair> = [],  // Each cook, and the one before it who has the same recipe.
  // How many kitchens sort to one, given a bit for each pair of neighbors whose records are equal.
  weights: List<Int> = [1],
}

// Treats every cook as different.
pub fn Symmetry.ignored() -> Symmetry { Symmetry {} }

pub fn Symmetry.new(level: Level, layout: Layout) -> Symmetry {
  claim every pair in result.swaps { share_a_recipe(level, pair.cooks[0], pair.cooks[1]) }

  var symmetry = Symmetry {}
  teams = find_teams(level)
  for team in teams {
    for last in 1..team.size {
      symmetry.neighbors.push(pair(level, layout, team[last - 1], team[last]))
      for at in reverse 0..last {
        symmetry.swaps.push(pair(level, layout, team[at], team[at + 1]))
      }
    }
  }

  symmetry.weights = List.filled_by(1 << symmetry.neighbors.size, ties => orderings(teams, ties))
  symmetry
}

fn find_teams(level: Level) -> List<List<CookId>> {
  var teams = List<List<CookId>>()
  for id in 0..level.recipes.size {
    cook = CookId(id)
    if edit teams.first_where(team => have_one_recipe(level, team[0], cook)) is some(team) {
      team.push(cook)
    } else {
      teams.push([cook])
    }
  }

  teams
}

fn have_one_recipe(level: Level, a: CookId, b: CookId) -> Bool {
  claim result == share_a_recipe(level, a, b)

  (first, second) = (level.recipes[a].steps, level.recipes[b].steps)
  level.hat.stretches[a] == level.hat.stretches[b]
    and first.size == second.size
    and every at in 0..first.size { first[at].action == second[at].action }
}

fn pair(level: Level, layout: Layout, first: CookId, second: CookId) -> Pair {
  require have_one_recipe(level, first, second)
  claim share_a_recipe(level, result.cooks[0], result.cooks[1])

  records = [layout.cooks[first].record, layout.cooks[second].record]
  Pair {
    cooks: [first, second],
    positions: [u64(records[0].position()), u64(records[1].position())],
    mask: u64(records[0].largest()),
  }
}

// For each team, that's the factorial of its size over those of its runs of equal records.
fn orderings(teams: [List<CookId>], ties: Int) -> Int {
  var count = 1, rest = ties
  for team in teams {
    var run = 1
    for size in 2..=team.size {
      run = if rest & 1 != 0 { run + 1 } else { 1 }
      count = count * size / run
      rest >>= 1
    }
  }

  count
}

pub fn Symmetry.is_empty(self) -> Bool { @swaps.is_empty() }

// A cook's mark goes with its record. Of equal records, the marked ones come last.
pub simd fn Symmetry.sort<n>(self, edit block: Block<n>) {
  simd512.enable()
  for index in 0..@swaps.size {
    Pair { cooks, positions, mask } = @swaps[index]
    (first, second) = (u64(cooks[0]) & 7, u64(cooks[1]) & 7)
    for at in 0..block.size {
      marks = block.words[0][at]
      a = ((bits_at(block.words, at, positions[0]) & mask) <<% 1) | ((marks >> first) & 1)
      b = ((bits_at(block.words, at, positions[1]) & mask) <<% 1) | ((marks >> second) & 1)
      flips = if a > b { a ^ b } else { 0 }
      for word in 0..n {
        var change =
          placed<n>(flips >> 1, positions[0], word) | placed<n>(flips >> 1, positions[1], word)
        if word == 0 { change |= ((flips & 1) << first) | ((flips & 1) << second) }
        block.words[word][at] ^= change
      }
    }
  }
}

// Returns each kitchen in its sorted form, with no marks.
pub fn Symmetry.sorted<n>(self, kitchens: [[u64; n]]) -> List<[u64; n]> {
  var block = Block.new<n>(), all = List<[u64; n]>()
  for part in kitchens.chunks(block_size) {
    block.fill(part)
    @sort(edit block)
    for at in 0..block.size { all.push(with_marks(block.kitchen(at), 0)) }
  }

  all
}

// How many kitchens this sorted one stands for.
pub inline fn Symmetry.weight<n>(self, kitchen: [u64; n]) -> Int {
  var ties = 0
  for pair in reverse @neighbors {
    difference = bits_of(kitchen, pair.positions[0]) ^ bits_of(kitchen, pair.positions[1])
    ties = 2 * ties + Int(difference & pair.mask == 0)
  }

  @weights[ties]
}
