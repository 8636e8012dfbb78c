// The chef's hat is a lock that the player places. This says which steps are under it. What that
// does to a kitchen is in rules.stet.
import ./level { max_cooks }

// Steps are counted from 0, and both ends are included.
pub data Stretch { first: u8, last: u8 } where first <= last

pub data Hat { stretches: [Stretch?; max_cooks] = [none; max_cooks] }

pub fn Hat.is_empty(self) -> Bool { @stretches.all(stretch => stretch is none) }
