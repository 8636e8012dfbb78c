// Makes a search's moves, and notes the first ones that go wrong. What they add up to is for
// search.stet to say.
//
// Where a move leads depends only on the kitchen and the cook, and not on who moved last. So each
// move from each kitchen is tried just once, in the first round that can afford it.
//
// A batch of visits is split into lanes, which make their moves side by side. Then the shards look
// up the kitchens side by side, and each takes its own in the queue's order. So everything comes
// out as it would one move at a time, on any number of cores.
import parallel
import ./lane { Findings, Lane }
import ./machine { Machine, marks, with_marks }
import ./state_table { Shard, ShardId, Visit, hash_of, shard_count, shard_for, state_id }
import ./trail { Entry, Trail, new_bit }
import ./visit_queue { VisitQueue }

const lane_count = 8

// How many visits make a batch. With fewer than `least` in the queue, one core does them all.
// These only change the speed, and tests pass small ones to reach the code for large searches.
pub data BatchSize { least: Size = 256, most: Size = 32_768 }

pub type Explorer<n> {
  machine: Machine<n>,
  batch_size: BatchSize,
  shards: List<Shard<n>>,
  queue: VisitQueue = VisitQueue.new(),
  lanes: List<Lane<n>> = List.filled(lane_count, Lane.new<n>()),
  // The shard of each kitchen that this round has discovered, in order, in pages of any size.
  discoveries: List<List<ShardId>> = [],
  pub readonly trail: Trail,
  pub readonly findings: Findings = Findings {},
  pub readonly states: Size = 1,
}

pub fn Explorer.new<n>(
  take machine: Machine<n>,
  start: [u64; n],
  batch_size: BatchSize,
) -> Explorer<n> {
  ready = machine.ready_cooks(start)
  shards = List.filled_by(shard_count, id => Shard.new<n>(ShardId(id)))
  var explorer = Explorer<n> { machine, batch_size, shards, trail: Trail.new(ready) }
  hash = hash_of(start)
  edit shard = explorer.shards[shard_for(hash)]
  visit = shard.arrive(with_marks(start, ready), hash)
  shard.close_all()
  explorer.queue.add([visit])
  explorer
}

// How many visits are waiting. The round is over when none are.
pub fn Explorer.queued<n>(self) -> Size { @queue.size }

// Makes the moves of some visits at the front of the queue, and queues the free moves from there.
pub fn Explorer.advance<n>(edit self) {
  count = min(@queue.size, @batch_size.most)
  if count < @batch_size.least { @advance_alone(count) } else { @advance_together(count) }
  @queue.remove_first(count)
}

simd fn Explorer.advance_alone<n>(edit self, count: Size) {
  @lanes[0].make_moves(@machine, @shards, @queue, 0, count)
  @findings.add(@lanes[0].findings, @trail.entries.size)
  for kitchen in @lanes[0].successors {
    hash = hash_of(kitchen)
    @shards[shard_for(hash)].prefetch_bucket(hash)
  }

  if @discoveries.is_empty() { @discoveries.push([]) }
  var visits = List<Visit>()
  for kitchen in @lanes[0].successors {
    hash = hash_of(kitchen)
    edit shard = @shards[shard_for(hash)]
    shard.make_room(1)
    visit = shard.arrive(kitchen, hash)
    @trail.entries.push(visit.entry)
    if visit.cooks() != 0 { visits.push(visit) }
    if visit.entry & new_bit != 0 {
      @discoveries[@discoveries.size - 1].push(shard_for(hash))
      @states += 1
    }
  }

  @queue.add(visits)
}

fn Explorer.advance_together<n>(edit self, count: Size) {
  @lanes.parallel_each((index, edit lane) => {
    (first, end) = (count * index / lane_count, count * (index + 1) / lane_count)
    lane.make_moves(@machine, @shards, @queue, first, end)
    lane.send()
  })

  @shards.parallel_each((id, edit shard) => {
    for lane in @lanes { shard.receive(lane.outboxes[id]) }
    shard.reply()
  })

  var bounds: List<Int> = [@trail.entries.size], firsts = [[0; shard_count]; lane_count + 1]
  for index, lane in @lanes {
    @findings.add(lane.findings, bounds[index])
    bounds.push(bounds[index] + lane.successors.size)
    for id in 0..shard_count {
      firsts[index + 1][id] = firsts[index][id] + lane.outboxes[id].size
    }
  }

  @trail.entries.grow_to(bounds[lane_count], 0)
  harvests = parallel.map_parts(edit @trail.entries, bounds, (index, edit entries) => {
    @lanes[index].collect(@shards, firsts[index], edit entries)
  })

  for harvest in take harvests {
    @states += harvest.discoveries.size
    @queue.add(take harvest.visits)
    @discoveries.push(take harvest.discoveries)
  }
}

// Once a round is over, any move that it left untried costs an interruption. This queues them all.
pub fn Explorer.start_next_round<n>(edit self) {
  require @queued() == 0

  // Find where each page's seeds go in the trail, and where its kitchens are in the shards.
  pages = @discoveries.take()
  var bounds: List<Int> = [@trail.entries.size], firsts = List<[Int; shard_count]>()
  var next = [0; shard_count]
  for id, shard in @shards { next[id] = shard.first_open }
  for index, counts in parallel.map(pages, page => count_by_shard(page)) {
    bounds.push(bounds[index] + pages[index].size)
    firsts.push(next)
    for id in 0..shard_count { next[id] += counts[id] }
  }

  @trail.add_round(bounds[pages.size] - bounds[0])
  parcels = parallel.map_parts(edit @trail.entries, bounds, (index, edit seeds) => {
    untried_moves(@machine, @shards, pages[index], firsts[index], edit seeds)
  })

  for parcel in take parcels { @queue.add(parcel) }
  for edit shard in @shards { shard.close_all() }
}

simd fn count_by_shard(page: [ShardId]) -> [Int; shard_count] {
  var counts = [0; shard_count]
  for id in 0..shard_count { counts[id] = page.count(home => home == id) }
  counts
}

simd fn untried_moves<n>(
  machine: Machine<n>,
  shards: [Shard<n>],
  page: [ShardId],
  firsts: [Int; shard_count],
  edit seeds: [Entry],
) -> List<Visit> {
  require seeds.size == page.size, shards.size == shard_count

  var next = firsts, visits = List.filled(page.size, Visit.new(0, 0)), count = 0
  for seed, home in page {
    kitchen = shards[home].kitchens[next[home]]
    untried = machine.ready_cooks(kitchen) & ~marks(kitchen)
    seeds[seed] = untried
    visits[count] = Visit.new(state_id(home, next[home]), untried)
    count += Int(untried != 0)
    next[home] += 1
  }

  visits.truncate(count)
  visits
}
