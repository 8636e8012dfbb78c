// Finds the deadlocks in which somebody can still move. It unpacks one cook at a time, and follows
// that cook alone to see whether it goes round in circles or would never take the hat off. Only a
// level with a loop needs this.
part of machine

// Takes a kitchen that wasn't stuck, before and after `advance` made this cook's move. Is it stuck
// now, though some cooks may still go round in circles?
//
// Following a cook may take thousands of steps, so it isn't done after an idle one. That can't lead
// into a circle, since the cook would have been going round it already. After any other step, or
// one that puts on the hat and so may shut others out, the mover is followed first, and usually
// settles it.
pub fn Machine.has_got_stuck<n>(
  self,
  before: [u64; n],
  after: [u64; n],
  cook: CookId,
  edit cache: CircleCache,
) -> Bool {
  claim every kitchen: Kitchen {
    if (old cache).level == @level
        and not kitchen.is_stuck(@level)
        and @is_asked_to_move(before, kitchen, cook)
        and can_follow(@level, @layout, kitchen, cook)
        and @has_moved(before, after, kitchen, cook) {
      result == kitchen.after(@level, cook).is_stuck(@level)
    }
  } by {
    the_mover_may_settle_it(self, before, after, kitchen, cook)
  }

  can_go_on = marks(after) & bit(cook) != 0
  puts_hat_on = @has_hat
    and @layout.place_in(after, cook).wears_hat
    and not @layout.place_in(before, cook).wears_hat

  if can_go_on and not puts_hat_on and @idles(before, cook) { return false }
  if can_go_on and not @is_circling(after, cook) { return false }
  @is_stuck(after, edit cache)
}

inline fn Machine.idles<n>(self, kitchen: [u64; n], cook: CookId) -> Bool {
  claim every unpacked: Kitchen {
    if @layout.is_packing(kitchen, unpacked) and not unpacked.waits_for_hat(@level, cook) {
      result == unpacked.idles(@level, cook)
    }
  }

  var alone = @kitchen_for(kitchen, cook)
  alone.try_to_idle(@level, cook)
}

inline fn Machine.is_circling<n>(self, kitchen: [u64; n], cook: CookId) -> Bool {
  claim every unpacked: Kitchen {
    if @layout.is_packing(kitchen, unpacked) { result == unpacked.is_circling(@level, cook) }
  }

  @kitchen_for(kitchen, cook).goes_round_in_circles(@level, cook)
}

// As much of a kitchen as it takes to follow this cook while it idles.
inline fn Machine.kitchen_for<n>(self, kitchen: [u64; n], cook: CookId) -> Kitchen {
  claim every unpacked: Kitchen {
    if @layout.is_packing(kitchen, unpacked) {
      (unpacked.waits_for_hat(@level, cook)
          or result.idles(@level, cook) == unpacked.idles(@level, cook))
        and result.is_circling(@level, cook) == unpacked.is_circling(@level, cook)
    }
  } by {
    circles_ignore_the_others(@level, result, cook, @level, unpacked, cook)

    // Nobody else in the result wears the hat.
    prove not result.waits_for_hat(@level, cook)

    // So the cook's next step is the same there.
    steps_alike(@level, result, cook, @level, unpacked, cook)
  }

  @layout.unpack_for(kitchen, cook)
}

fn Machine.is_stuck<n>(self, kitchen: [u64; n], edit cache: CircleCache) -> Bool {
  claim every unpacked: Kitchen {
    if (old cache).level == @level and @layout.is_packing(kitchen, unpacked) {
      result == unpacked.is_stuck(@level)
    }
  }

  waiting = @waiting_for_hat(kitchen)
  var is_hat_wanted = false
  for id in 0..@cooks.size {
    invariant every unpacked: Kitchen {
      if cache.level == @level and @layout.is_packing(kitchen, unpacked) {
        (every done in 0..id {
          unpacked.is_stalled(@level, CookId(done)) or unpacked.waits_for_hat(@level, CookId(done))
        }) and is_hat_wanted == any done in 0..id { not unpacked.is_stalled(@level, CookId(done)) }
      }
    }

    cook = CookId(id)
    if not @can_move_but_for_hat(kitchen, cook) { continue }
    if cache.goes_round_in_circles(@kitchen_for(kitchen, cook), cook) { continue }
    if (waiting >> id) & 1 == 0 { return false }
    is_hat_wanted = true
  }

  not is_hat_wanted or (@wearer(kitchen) is some(wearer) and @keeps_hat(kitchen, wearer))
}

// For a wearer who waits or goes round in circles.
inline fn Machine.keeps_hat<n>(self, kitchen: [u64; n], wearer: CookId) -> Bool {
  claim every unpacked: Kitchen {
    if @layout.is_packing(kitchen, unpacked)
        and unpacked.cooks[wearer].wears_hat
        and unpacked.is_stalled(@level, wearer) {
      result == unpacked.wears_hat_forever(@level, wearer)
    }
  } by {
    if unpacked.is_ready_but_for_hat(@level, wearer) {
      keeping_ignores_the_others(
        @level,
        unpacked,
        wearer,
        @layout.unpack_for(kitchen, wearer),
        wearer,
      )
    } else {
      a_wearer_who_waits_keeps_the_hat(@level, unpacked, wearer)
    }
  }

  alone = @layout.unpack_for(kitchen, wearer)
  not @can_move_but_for_hat(kitchen, wearer) or alone.never_takes_hat_off(@level, wearer)
}

inline fn Machine.can_move_but_for_hat<n>(self, kitchen: [u64; n], cook: CookId) -> Bool {
  claim every unpacked: Kitchen {
    if @layout.is_packing(kitchen, unpacked) {
      result == unpacked.is_ready_but_for_hat(@level, cook)
    }
  } by {
    goes_when_ready(@level, @layout, @cooks[cook], cook, kitchen, unpacked)
  }

  holds(kitchen, @cooks[cook].gates[@cooks[cook].place(kitchen)])
}
