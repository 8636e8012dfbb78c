// One core's stretch of a batch. It makes the moves of some visits, sends the kitchens that they
// lead to off to their shards, and puts the shards' replies back in order.
//
// Each job is a short loop of its own, and counts where it could branch, since which cooks move and
// which kitchens are new is too hard for the processor to guess.
import masks
import ./kitchen { CircleCache }
import ./layout { mark_bits }
import ./level { CookId, Level, PotId, max_cooks }
import ./machine { Block, Machine, block_size, marks, with_marks }
import ./state_table { Shard, hash_of, shard_count, shard_for }
import ./symmetry { Symmetry }
import ./trail { Entry, Move, cook_bits, new_bit }

// The first move that led to a ruined kitchen, the first that went wrong by itself, and a pot that
// has outgrown the layout. After that last one, nothing else here can be relied on.
pub data Findings { ruin: Move? = none, mishap: Move? = none, outgrown: PotId? = none }

pub fn Findings.is_empty(self) -> Bool { self == Findings {} }

// Adds later findings, whose moves are counted from `first`.
pub fn Findings.add(edit self, later: Findings, first: Move) {
  @ruin = @ruin else later.ruin.map(move => first + move)
  @mishap = @mishap else later.mishap.map(move => first + move)
  @outgrown = @outgrown else later.outgrown
}

// What to do with each visit.
pub type Job =
  | make_moves  // Go on to the kitchen that each of its moves leads to.
  | interrupt   // Arrive at its kitchen again, for every cook who can move there.

// The lists keep their largest sizes, so that they needn't be filled again for each batch.
pub type Lane<n> {
  pub readonly block: Block<n> = Block.new<n>(),
  pub readonly size: Size = 0,                    // How many arrivals it has made in this batch.
  pub readonly findings: Findings = Findings {},  // Its moves are counted from the lane's first.
  kept: List<[u64; n]> = [],
  kept_count: Size = 0,

  // These are only used if the level has loops. `asked` is the block as it was before its moves.
  asked: List<[u64; n]> = [],
  circles: CircleCache,

  // Each shard has `stride` items of the outbox and of the replies, and uses them up to its end.
  outbox: List<[u64; n]> = [],
  replies: List<Entry> = [],
  stride: Size = 0,
  ends: [u32; shard_count] = [0; shard_count],
  positions: List<u32> = [],  // Where each arrival went in the outbox.

  // These are what `collect` finds. `visits` has the arrivals whose entries aren't empty.
  pub readonly entries: List<Entry> = [],
  pub readonly discoveries: Size = 0,
  pub visits: List<[u64; n]> = [],
  pub spent: List<[u64; n]> = [],
}

pub fn Lane.new<n>(level: Level) -> Lane<n> { Lane<n> { circles: CircleCache.new(level) } }

pub fn Lane.clear<n>(edit self) {
  @size = 0
  @kept_count = 0
  @findings = Findings {}
  for id in 0..shard_count { @ends[id] = u32(id * @stride) }
}

// Does the job for as many of the visits as fit in a block, and returns how many that was. Each of
// the block's kitchens is then an arrival, which is marked with the cooks who may move next.
pub fn Lane.fill_block<n>(
  edit self,
  job: Job,
  machine: Machine,
  symmetry: Symmetry,
  visits: [[u64; n]],
) -> Size {
  done = match job {
    :make_moves => @make_moves(machine, symmetry, visits)
    :interrupt => {
      @block.fill(visits.first_items(block_size))
      machine.mark_ready(edit @block)
      @block.size
    }
  }

  @size += @block.size
  done
}

fn Lane.make_moves<n>(edit self, machine: Machine, symmetry: Symmetry, visits: [[u64; n]]) -> Size {
  done = list_moves(visits, edit @block)
  if machine.has_loops { @keep_asked() }
  machine.advance(edit @block)
  var findings = check_stops(machine, edit @block)
  if machine.find_broken_rule(edit @block) is some(move) {
    findings.ruin = min(move, findings.ruin else move)
  }

  if machine.has_loops and @find_circles(machine) is some(move) {
    findings.ruin = min(move, findings.ruin else move)
  }

  @findings.add(findings, @size)
  if not symmetry.is_empty() { symmetry.sort(edit @block) }
  @kept.grow_to(@kept_count + done, [0; n])
  @kept_count += keep_discoveries(visits[..done], edit @kept[@kept_count..@kept_count + done])
  done
}

fn Lane.keep_asked<n>(edit self) {
  @asked.clear()
  for move in 0..@block.size { @asked.push(@block.kitchen(move)) }
}

// The first move after which some cooks can move, but all of those go round in circles. It may pass
// over a move from a kitchen that was stuck already, but the move that led there comes first.
fn Lane.find_circles<n>(edit self, machine: Machine) -> Move? {
  for move, before in @asked {
    after = @block.kitchen(move)
    if is_stop(after[0]) { continue }
    if machine.has_got_stuck(before, after, CookId(marks(before)), edit @circles) { return move }
  }

  none
}

const row_size = 8

// The cooks in each set, in order.
const members = list_members()

fn list_members() -> [[u64; row_size]; 1 << max_cooks] {
  var rows = [[u64(0); row_size]; 1 << max_cooks]
  for set, edit row in rows {
    var count = 0
    for cook in 0..max_cooks {
      if (set >> cook) & 1 == 0 { continue }
      row[count] = u64(cook)
      count += 1
    }
  }

  rows
}

// Fills the block with a copy of each kitchen for each of its cooks, with that cook's id in place
// of its marks. Returns how many visits it had room for.
simd fn list_moves<n>(visits: [[u64; n]], edit block: Block<n>) -> Size {
  var count: Size = 0, index = 0
  while index < visits.size and count <= block_size - row_size {
    cooks = Int(visits[index][0] & cook_bits)
    first = visits[index][0] & ~mark_bits
    for k in 0..row_size { block.words[0][count + k] = first | members[cooks][k] }
    for word in 1..n {
      for k in 0..row_size { block.words[word][count + k] = visits[index][word] }
    }

    count += cooks.count_ones()
    index += 1
  }

  block.size = count
  index
}

// Looks at the moves that couldn't be made, and those after which nobody can move.
simd fn check_stops<n>(machine: Machine, edit block: Block<n>) -> Findings {
  var findings = Findings {}
  for first in 0..block.size by 32 {
    column = block.words[0][first..first + 32]

    // Reading a whole row just after one word of it was written would stall.
    var stops = if block.size == 1 {
      u32(Int(is_stop(column[0])))
    } else {
      masks.bitmask_x32(k => is_stop(column[k]))
    }

    while stops != 0 {
      move = first + stops.trailing_zeros()
      stops &= stops - 1
      if move >= block.size { break }
      kitchen = block.kitchen(move)
      if marks(kitchen) == new_bit {
        if machine.ends_badly(kitchen) { findings.ruin = findings.ruin else move }
        continue
      }

      match machine.trouble(kitchen, CookId(marks(kitchen))) {
        :mishap => findings.mishap = findings.mishap else move
        :outgrew(pot) => findings.outgrown = pot
      }

      block.words[0][move] &= ~mark_bits  // So it has an entry, and leads nowhere.
    }
  }

  findings
}

inline fn is_stop(first_word: u64) -> Bool { Int.wrap(first_word & mark_bits) <= new_bit }

simd fn keep_discoveries<n>(visits: [[u64; n]], edit kept: [[u64; n]]) -> Size {
  var count: Size = 0
  for at in 0..visits.size {
    kept[count] = visits[at]
    count += Int((visits[at][0] >> max_cooks) & 1)
  }

  count
}

// Of the visits whose moves it made in this batch, those that discovered their kitchens.
pub fn Lane.spent_discoveries<n>(self) -> [[u64; n]] { @kept[..@kept_count] }

// Does the job for all of the visits, and sorts their arrivals into the outbox.
pub fn Lane.send<n>(edit self, job: Job, machine: Machine, symmetry: Symmetry, visits: [[u64; n]]) {
  var done = 0
  while done < visits.size {
    var fullest = 0
    for id, end in @ends { fullest = max(fullest, Int(end) - id * @stride) }
    first = @size
    done += @fill_block(job, machine, symmetry, visits[done..])
    if fullest + @block.size > @stride { @widen((fullest + @block.size) * 5 / 4, first) }
    @positions.grow_to(@size, 0)
    scatter(@block, edit @outbox, edit @ends, edit @positions[first..@size])
  }
}

// Gives each shard more of the outbox, which has this many arrivals in it.
fn Lane.widen<n>(edit self, stride: Size, sent: Size) {
  var outbox = List.filled(stride * shard_count, [u64(0); n])
  for id in 0..shard_count {
    count = @sent_to(id).size
    outbox[id * stride..id * stride + count].copy_from(@sent_to(id))
    @ends[id] = u32(id * stride + count)
  }

  for edit position in @positions[..sent] {
    position = u32(Int(position) / @stride * stride + Int(position) % @stride)
  }

  @outbox = outbox
  @replies.grow_to(stride * shard_count, 0)
  @stride = stride
}

simd fn scatter<n>(
  block: Block<n>,
  edit outbox: [[u64; n]],
  edit ends: [u32; shard_count],
  edit positions: [u32],
) {
  require positions.size == block.size

  for at in 0..block.size { positions[at] = u32(shard_for(hash_of(block.kitchen(at)))) }
  for at in 0..block.size {
    edit end = ends[positions[at] % shard_count]
    outbox[end] = block.kitchen(at)
    positions[at] = end
    end += 1
  }
}

pub fn Lane.sent_to<n>(self, shard: Int) -> [[u64; n]] { @outbox[shard * @stride..@ends[shard]] }

// `firsts` says where this lane's replies begin in each shard's.
pub fn Lane.collect<n>(
  edit self,
  symmetry: Symmetry,
  shards: [Shard<n>],
  firsts: [Int; shard_count],
) {
  for id, shard in shards {
    edit mine = @replies[id * @stride..@ends[id]]
    mine.copy_from(shard.replies[firsts[id]..firsts[id] + mine.size])
  }

  @entries.grow_to(@size, 0)
  edit entries = @entries[..@size]
  count = gather_entries(@replies, edit @positions[..@size], edit entries)
  @spent = copy @spent_discoveries()
  @visits = gather_visits(@outbox, @replies, @positions[..count])
  @discoveries = if symmetry.is_empty() {
    trail.count_discoveries(@entries[..@size])
  } else {
    weigh_discoveries(symmetry, @visits)
  }
}

simd fn weigh_discoveries<n>(symmetry: Symmetry, visits: [[u64; n]]) -> Size {
  visits.sum(visit => Int(marks(visit) >= new_bit) * symmetry.weight(visit))
}

// Returns how many aren't empty, and leaves their positions at the front of `positions`.
simd fn gather_entries(replies: [Entry], edit positions: [u32], edit entries: [Entry]) -> Size {
  require entries.size == positions.size

  var count: Size = 0
  for at in 0..positions.size {
    position = positions[at]
    entry = replies[position]
    entries[at] = entry
    positions[count] = position
    count += Int(entry != 0)
  }

  count
}

simd fn gather_visits<n>(outbox: [[u64; n]], replies: [Entry], positions: [u32]) -> List<[u64; n]> {
  require replies.size == outbox.size

  positions.map(position => with_marks(outbox[position], replies[position]))
}
