type Count = Size where it <= 2 * least_parcel
type Call = add(Count) | remove(Count) | read(Count, Count)

test "the queue agrees with a plain list" (calls: List<Call>) {
  var queue = VisitQueue.new<1>(), plain = List<[u64; 1]>(), added = 0
  for call in calls {
    match call {
      :add(count) => {
        parcel = List.filled_by(count, index => [u64(added + index)])
        added += count
        plain.extend(parcel)
        queue.add(parcel)
      }
      :remove(count) => if count <= plain.size {
        plain.remove_range(0, count)
        queue.remove_first(count)
      }
      :read(first, count) => if first + count <= plain.size {
        var seen = List<[u64; 1]>()
        queue.each_run(first, first + count, run => seen.extend(run))
        expect seen == plain[first..first + count]
      }
    }

    expect queue.size == plain.size
  }
}
