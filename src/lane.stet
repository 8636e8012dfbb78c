// One core's stretch of a batch. It makes the moves of some visits, sends the kitchens that they
// lead to off to their shards, and puts the shards' replies back in order.
import hint
import ./kitchen { Bits }
import ./level { CookId, PotId }
import ./machine { Machine, marks, with_marks }
import ./state_table {
  Shard, ShardId, Visit, hash_of, index_of, lookahead, shard_count, shard_for, shard_of,
}
import ./trail { Entry, Move, new_bit }
import ./visit_queue { VisitQueue }

// The first move that led to a ruined kitchen, the first that went wrong by itself, and a pot that
// has outgrown the layout. After that last one, nothing else here can be relied on.
pub data Findings { ruin: Move? = none, mishap: Move? = none, outgrown: PotId? = none }

pub fn Findings.is_empty(self) -> Bool { self == Findings {} }

// Adds later findings, whose moves are counted from `first`.
pub fn Findings.add(edit self, later: Findings, first: Move) {
  @ruin = @ruin else later.ruin.map(move => first + move)
  @mishap = @mishap else later.mishap.map(move => first + move)
  @outgrown = @outgrown else later.outgrown
}

pub type Lane<n> {
  // The kitchen after each move, marked with the cooks who may move next for free.
  pub readonly successors: List<[u64; n]> = [],
  pub readonly findings: Findings = Findings {},  // Its moves are counted from the lane's first.
  homes: List<ShardId> = [],                      // Where each successor was sent.
  pub readonly outboxes: [List<[u64; n]>; shard_count] = [[]; shard_count],
}

pub fn Lane.new<n>() -> Lane<n> { Lane<n> {} }

pub fn Lane.make_moves<n>(
  edit self,
  machine: Machine<n>,
  shards: [Shard<n>],
  queue: VisitQueue,
  first: Int,
  end: Int,
) {
  @successors.clear()
  @findings = Findings {}
  queue.each_run(first, end, visits => @follow(machine, shards, visits))
  broken = @successors.find_where(kitchen => machine.breaks_a_rule(kitchen)) else return
  @findings.ruin = min(broken, @findings.ruin else broken)
}

simd fn Lane.follow<n>(edit self, machine: Machine<n>, shards: [Shard<n>], visits: [Visit]) {
  for at, visit in visits {
    if visits.get(at + lookahead) is some(later) {
      shards[shard_of(later.state())].kitchens.prefetch(index_of(later.state()))
    }

    kitchen = shards[shard_of(visit.state())].kitchens[index_of(visit.state())]
    var cooks = visit.cooks()
    while cooks != 0 {
      cook = CookId(cooks.trailing_zeros())
      cooks &= cooks - 1
      var next = machine.advance(kitchen, cook)
      if marks(next) == 0 {
        @note_trouble(machine, kitchen, cook)
        next = with_marks(kitchen, 0)  // So the move has an entry, and it leads to nothing.
      } else if not machine.can_move(next, cook) {
        ready: Bits = machine.ready_cooks(next)
        if ready == 0 and machine.ends_badly(next) {
          @findings.ruin = @findings.ruin else @successors.size
        }

        next = with_marks(next, ready)
      }

      @successors.push(next)
    }
  }
}

fn Lane.note_trouble<n>(edit self, machine: Machine<n>, kitchen: [u64; n], cook: CookId) {
  hint.no_inline()
  match machine.trouble(kitchen, cook) {
    :mishap => @findings.mishap = @findings.mishap else @successors.size
    :outgrew(pot) => @findings.outgrown = pot
  }
}

pub simd fn Lane.send<n>(edit self) {
  for edit outbox in @outboxes { outbox.clear() }
  @homes.clear()
  for kitchen in @successors {
    home = shard_for(hash_of(kitchen))
    @homes.push(home)
    @outboxes[home].push(kitchen)
  }
}

// The visits to queue, and the shard of each kitchen that was discovered.
pub data Harvest { visits: List<Visit>, discoveries: List<ShardId> }

// `firsts` says where this lane's replies begin in each shard's. Each move gets one of `entries`.
pub simd fn Lane.collect<n>(
  self,
  shards: [Shard<n>],
  firsts: [Int; shard_count],
  edit entries: [Entry],
) -> Harvest {
  require entries.size == @homes.size, shards.size == shard_count

  var visits = List.filled(entries.size, Visit.new(0, 0)), visit_count = 0
  var discoveries = List.filled(entries.size, ShardId(0)), discovery_count = 0
  var next = firsts
  for move, home in @homes {
    visit = shards[home].replies[next[home]]
    next[home] += 1
    entries[move] = visit.entry

    // Whether to keep them is too hard to predict for a branch.
    visits[visit_count] = visit
    visit_count += Int(visit.cooks() != 0)
    discoveries[discovery_count] = home
    discovery_count += Int(visit.entry & new_bit != 0)
  }

  Harvest { visits: copy visits[..visit_count], discoveries: copy discoveries[..discovery_count] }
}
