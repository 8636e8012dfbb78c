// Makes a search's moves, and notes the first ones that go wrong. What they add up to is for
// packed_search.stet to say.
//
// Where a move leads depends only on the kitchen and the cook, and not on who moved last. So each
// move from each kitchen is tried just once, in the first round that can afford it.
//
// A batch of visits is split into lanes, which make their moves side by side. Then the shards look
// up the kitchens side by side, and each takes its own in the queue's order. So everything comes
// out as it would one move at a time, on any number of cores.
import ./kitchen { Bits }
import ./lane { Findings, Job, Lane }
import ./machine { Machine, marks, with_marks }
import ./state_table { Shard, hash_of, shard_count, shard_for }
import ./symmetry { Symmetry }
import ./trail { Move, Trail, new_bit }
import ./visit_queue { VisitQueue }

const lane_count = 8

// How many visits make a batch. With fewer than `least` in the queue, one core does them all.
// These only change the speed, and tests pass small ones to reach the code for large searches.
pub data BatchSize { least: Size = 256, most: Size where it > 0 = 65_536 }

pub type Explorer<n> {
  machine: Machine,
  pub readonly symmetry: Symmetry,
  batch_size: BatchSize,
  shards: List<Shard<n>> = List.filled(shard_count, Shard.new<n>()),
  lanes: List<Lane<n>>,

  // Each visit is a kitchen that's marked with its entry in the trail. The round's discoveries are
  // kept after their moves are made, since the next round starts from them.
  queue: VisitQueue<n> = VisitQueue.new<n>(),
  spent: VisitQueue<n> = VisitQueue.new<n>(),
  fresh: List<[u64; n]> = [],  // Space for the visits that a small batch queues.
  pub readonly trail: Trail,
  pub readonly findings: Findings = Findings {},
  pub readonly states: Size = 1,  // This includes the kitchens that the sorted ones stand for.
}

// `free` has the cooks who can make the first move without an interruption.
pub fn Explorer.new<n>(
  take machine: Machine,
  take symmetry: Symmetry,
  start: [u64; n],
  free: Bits,
  batch_size: BatchSize,
) -> Explorer<n> {
  lanes = List.filled(lane_count, Lane.new<n>(machine.level))
  var explorer = Explorer<n> { machine, symmetry, batch_size, lanes, trail: Trail.new(free) }
  (visit, hash) = (with_marks(start, free | new_bit), hash_of(start))
  _ = explorer.shards[shard_for(hash)].arrive(visit, hash)
  explorer.queue.add([visit])
  explorer
}

// How many visits are waiting. The round is over when none are.
pub fn Explorer.queued<n>(self) -> Size { @queue.size }

// Makes the moves of some visits at the front of the queue, and queues the free moves from there.
pub fn Explorer.advance<n>(edit self) { @advance_by(min(@queue.size, @batch_size.most)) }

// Makes the moves of all the visits that are queued now, and no others.
pub fn Explorer.advance_one_step<n>(edit self) {
  queued = @queue.size
  for done in 0..queued by @batch_size.most { @advance_by(min(queued - done, @batch_size.most)) }
}

// Carries on until every move before this one has been made, or the round is over.
pub fn Explorer.advance_to<n>(edit self, end: Move) {
  while @queue.size > 0 and @trail.entries.size < end {
    @advance_by(min(min(@queue.size, @batch_size.most), end - @trail.entries.size))
  }
}

fn Explorer.advance_by<n>(edit self, count: Size) {
  @run_batch(:make_moves, count)
  @queue.remove_first(count)
}

// The kitchens that this move of the current round and the later ones discovered, in order.
pub fn Explorer.discovered_since<n>(self, move: Move) -> List<[u64; n]> {
  count = @trail.discoveries_since(move)
  var queued = List<[u64; n]>(), all = List<[u64; n]>()
  first = max(@queue.size - (@trail.entries.size - move), 0)  // A move queues at most one visit.
  @queue.each_run(first, @queue.size, run => {
    queued.append(run.filter(visit => marks(visit) >= new_bit))
  })

  @spent.each_run(@spent.size - max(count - queued.size, 0), @spent.size, run => all.extend(run))
  all.extend(queued.last_items(count))
  all
}

// Gives up the rest of the round, and has the next start only from what was discovered since then.
pub fn Explorer.keep_only_since<n>(edit self, move: Move) {
  kept = @discovered_since(move)
  @queue = VisitQueue.new<n>()
  @spent = VisitQueue.new<n>()
  @spent.add(kept)
}

// Once a round is over, any move that it left untried costs an interruption. This queues them all.
pub fn Explorer.start_next_round<n>(edit self) {
  require @queued() == 0

  @trail.add_round(@spent.size)
  while @spent.size > 0 {
    count = min(@spent.size, 2 * @batch_size.most)
    @run_batch(:interrupt, count)
    @spent.remove_first(count)
  }
}

fn Explorer.run_batch<n>(edit self, job: Job, count: Size) {
  if count < @batch_size.least { @run_alone(job, count) } else { @run_together(job, count) }
}

simd fn Explorer.run_alone<n>(edit self, job: Job, count: Size) {
  @fresh.clear()
  first_move = @trail.entries.size
  edit lane = @lanes[0]
  lane.clear()
  source = if job is :interrupt { @spent } else { @queue }
  source.each_run(0, count, run => {
    var done = 0
    while done < run.size {
      done += lane.fill_block(job, @machine, @symmetry, run[done..])
      for at in 0..lane.block.size {
        hash = hash_of(lane.block.kitchen(at))
        @shards[shard_for(hash)].prefetch(hash)
      }

      for at in 0..lane.block.size {
        kitchen = lane.block.kitchen(at)
        hash = hash_of(kitchen)
        entry = @shards[shard_for(hash)].arrive(kitchen, hash)
        @trail.entries.push(entry)
        if entry != 0 { @fresh.push(with_marks(kitchen, entry)) }
        if entry >= new_bit { @states += @symmetry.weight(kitchen) }
      }
    }
  })

  @findings.add(lane.findings, first_move)
  @queue.extend(@fresh)
  @spent.extend(lane.spent_discoveries())
}

fn Explorer.run_together<n>(edit self, job: Job, count: Size) {
  @lanes.parallel_each((index, edit lane) => {
    (first, end) = (count * index / lane_count, count * (index + 1) / lane_count)
    source = if job is :interrupt { @spent } else { @queue }
    lane.clear()
    source.each_run(first, end, run => lane.send(job, @machine, @symmetry, run))
  })

  @shards.parallel_each((id, edit shard) => {
    for lane in @lanes { shard.receive(lane.sent_to(id)) }
    shard.reply()
  })

  var firsts = [[0; shard_count]; lane_count + 1]
  for index, lane in @lanes {
    for id in 0..shard_count {
      firsts[index + 1][id] = firsts[index][id] + lane.sent_to(id).size
    }
  }

  @lanes.parallel_each((index, edit lane) => lane.collect(@symmetry, @shards, firsts[index]))
  for edit lane in @lanes {
    @findings.add(lane.findings, @trail.entries.size)
    @trail.entries.extend(lane.entries[..lane.size])
    @queue.add(lane.visits.take())
    @states += lane.discoveries
    @spent.add(lane.spent.take())
  }
}
