// The search's queue of work. It's kept in parcels, so that adding a list of visits copies nothing,
// and memory is given back as the front is used up.
import ./state_table { Visit }

pub type VisitQueue {
  parcels: Deque<List<Visit>> = Deque(),
  used: Size = 0,  // How much of the first parcel is gone.
  pub readonly size: Size = 0,
}

pub fn VisitQueue.new() -> VisitQueue { VisitQueue {} }

pub fn VisitQueue.add(edit self, take parcel: List<Visit>) {
  @size += parcel.size
  if not parcel.is_empty() { @parcels.push_back(parcel) }
}

// Passes on the visits from `first` up to `end`, in one or more runs.
pub inline fn VisitQueue.each_run(self, first: Int, end: Int, handle: fn([Visit])) {
  require 0 <= first <= end <= @size

  var from = @used + first, to = @used + end
  for parcel in @parcels {
    if to <= 0 { break }
    if from < parcel.size { handle(parcel[max(from, 0)..min(to, parcel.size)]) }
    from -= parcel.size
    to -= parcel.size
  }
}

pub fn VisitQueue.remove_first(edit self, count: Size) {
  require count <= @size

  @size -= count
  @used += count
  while @parcels.first() is some(parcel) and parcel.size <= @used {
    @used -= parcel.size
    @parcels.pop_front()
  }
}
