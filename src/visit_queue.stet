// A queue of marked kitchens. It's kept in parcels, so that adding a long list copies nothing, and
// memory is given back as the front is used up.

// Parcels are joined until they're this long.
const least_parcel = 256

pub type VisitQueue<n> {
  parcels: Deque<List<[u64; n]>> = Deque(),
  used: Size = 0,  // How much of the first parcel is gone.
  pub readonly size: Size = 0,
}

pub fn VisitQueue.new<n>() -> VisitQueue<n> { VisitQueue<n> {} }

pub fn VisitQueue.add<n>(edit self, take parcel: List<[u64; n]>) {
  if parcel.size < least_parcel { return @extend(parcel) }
  @size += parcel.size
  @parcels.push_back(parcel)
}

// Copies in a few visits.
pub inline fn VisitQueue.extend<n>(edit self, visits: [[u64; n]]) {
  if visits.is_empty() { return }
  @size += visits.size
  if edit @parcels.last() is some(last) and last.size < least_parcel {
    last.extend(visits)
  } else {
    @parcels.push_back(copy visits)
  }
}

// Passes on the visits from `first` up to `end`, in one or more runs.
pub inline fn VisitQueue.each_run<n>(self, first: Int, end: Int, handle: fn([[u64; n]])) {
  require 0 <= first <= end <= @size

  var from = @used + first, to = @used + end
  for parcel in @parcels {
    if to <= 0 { break }
    if from < parcel.size { handle(parcel[max(from, 0)..min(to, parcel.size)]) }
    from -= parcel.size
    to -= parcel.size
  }
}

pub fn VisitQueue.remove_first<n>(edit self, count: Size) {
  require count <= @size

  @size -= count
  @used += count
  while @parcels.first() is some(first) and first.size <= @used {
    @used -= first.size
    @parcels.pop_front()
  }
}
