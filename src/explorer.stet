// Makes a search's moves, in order, and notes the first ones that go wrong. What they add up to is
// for search.stet to say.
//
// Where a move leads depends only on the kitchen and the cook, and not on who moved last. So each
// move from each kitchen is tried just once, in the first round that can afford it.
import hint
import ./kitchen { Bits }
import ./level { CookId, PotId }
import ./machine { Machine, marks, with_marks }
import ./state_table {
  Shard, ShardId, Visit, hash_of, index_of, lookahead, shard_count, shard_for, shard_of, state_id,
}
import ./trail { Move, Trail, new_bit }
import ./visit_queue { VisitQueue }

// The first move that led to a ruined kitchen, the first that went wrong by itself, and a pot that
// has outgrown the layout. After that last one, nothing else here can be relied on.
pub data Findings { ruin: Move? = none, mishap: Move? = none, outgrown: PotId? = none }

pub fn Findings.is_empty(self) -> Bool { self == Findings {} }

// Adds later findings, whose moves are counted from `first`.
fn Findings.add(edit self, later: Findings, first: Move) {
  @ruin = @ruin else later.ruin.map(move => first + move)
  @mishap = @mishap else later.mishap.map(move => first + move)
  @outgrown = @outgrown else later.outgrown
}

pub type Explorer<n> {
  machine: Machine<n>,
  shards: List<Shard<n>>,
  queue: VisitQueue = VisitQueue.new(),
  lane: Lane<n> = Lane<n> {},
  // The shard of each kitchen that this round has discovered, in order.
  discoveries: List<ShardId> = [],
  pub readonly trail: Trail,
  pub readonly findings: Findings = Findings {},
  pub readonly states: Size = 1,
}

pub fn Explorer.new<n>(take machine: Machine<n>, start: [u64; n]) -> Explorer<n> {
  ready = machine.ready_cooks(start)
  shards = List.filled_by(shard_count, id => Shard.new<n>(ShardId(id)))
  var explorer = Explorer<n> { machine, shards, trail: Trail.new(ready) }
  hash = hash_of(start)
  edit shard = explorer.shards[shard_for(hash)]
  visit = shard.arrive(with_marks(start, ready), hash)
  shard.close_all()
  explorer.queue.add([visit])
  explorer
}

// How many visits are waiting. The round is over when none are.
pub fn Explorer.queued<n>(self) -> Size { @queue.size }

// Makes the moves of some visits at the front of the queue, and queues the free moves from there.
pub simd fn Explorer.advance<n>(edit self) {
  count = min(@queue.size, 64)
  @lane.make_moves(@machine, @shards, @queue, 0, count)
  @queue.remove_first(count)
  @findings.add(@lane.findings, @trail.entries.size)

  var parcel = List<Visit>()
  for kitchen in @lane.successors {
    hash = hash_of(kitchen)
    edit shard = @shards[shard_for(hash)]
    shard.make_room(1)
    visit = shard.arrive(kitchen, hash)
    @trail.entries.push(visit.entry)
    if visit.cooks() != 0 { parcel.push(visit) }
    if visit.entry & new_bit != 0 {
      @discoveries.push(shard_for(hash))
      @states += 1
    }
  }

  @queue.add(parcel)
}

// Once a round is over, any move that it left untried costs an interruption. This queues them all.
pub simd fn Explorer.start_next_round<n>(edit self) {
  require @queued() == 0

  first_seed = @trail.entries.size
  @trail.add_round(@discoveries.size)
  var next = @shards.map(shard => shard.first_open), parcel = List<Visit>()
  for seed, home in @discoveries {
    kitchen = @shards[home].kitchens[next[home]]
    untried = @machine.ready_cooks(kitchen) & ~marks(kitchen)
    @trail.entries[first_seed + seed] = untried
    if untried != 0 { parcel.push(Visit.new(state_id(home, next[home]), untried)) }
    next[home] += 1
  }

  @queue.add(parcel)
  @discoveries.clear()
  for edit shard in @shards { shard.close_all() }
}

// Works out where a stretch of the queue's moves lead. Its findings count moves from its first.
type Lane<n> {
  // The kitchen after each move, marked with the cooks who may move next for free.
  successors: List<[u64; n]> = [],
  findings: Findings = Findings {},
}

fn Lane.make_moves<n>(
  edit self,
  machine: Machine<n>,
  shards: [Shard<n>],
  queue: VisitQueue,
  first: Int,
  end: Int,
) {
  @successors.clear()
  @findings = Findings {}
  queue.each_run(first, end, visits => @follow(machine, shards, visits))
  broken = @successors.find_where(kitchen => machine.breaks_a_rule(kitchen)) else return
  @findings.ruin = min(broken, @findings.ruin else broken)
}

simd fn Lane.follow<n>(edit self, machine: Machine<n>, shards: [Shard<n>], visits: [Visit]) {
  for at, visit in visits {
    if visits.get(at + lookahead) is some(later) {
      shards[shard_of(later.state())].kitchens.prefetch(index_of(later.state()))
    }

    kitchen = shards[shard_of(visit.state())].kitchens[index_of(visit.state())]
    var cooks = visit.cooks()
    while cooks != 0 {
      cook = CookId(cooks.trailing_zeros())
      cooks &= cooks - 1
      var next = machine.advance(kitchen, cook)
      if marks(next) == 0 {
        @note_trouble(machine, kitchen, cook)
        next = with_marks(kitchen, 0)  // So the move has an entry, and it leads to nothing.
      } else if not machine.can_move(next, cook) {
        ready: Bits = machine.ready_cooks(next)
        if ready == 0 and machine.ends_badly(next) {
          @findings.ruin = @findings.ruin else @successors.size
        }

        next = with_marks(next, ready)
      }

      @successors.push(next)
    }
  }
}

fn Lane.note_trouble<n>(edit self, machine: Machine<n>, kitchen: [u64; n], cook: CookId) {
  hint.no_inline()
  match machine.trouble(kitchen, cook) {
    :mishap => @findings.mishap = @findings.mishap else @successors.size
    :outgrew(pot) => @findings.outgrown = pot
  }
}
