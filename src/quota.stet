// Counts a search's near misses as they're found, and says which are within `--limit`.
import ./listing { Listing }

pub type Limit = Int where it >= 1

pub type Quota {
  pub readonly limit: Limit?,
  pub readonly listed_count: Int = 0,
  pub readonly has_left_out: Bool = false,
}

pub fn Quota.new(limit: Limit?) -> Quota { Quota { limit } }

// Those of the next near misses that are within the limit.
pub spec fn Quota.share_of(self, inputs: [Int]) -> [Int] {
  if @limit is some(limit) and 0 <= limit - @listed_count < inputs.size {
    inputs[..limit - @listed_count]
  } else {
    inputs
  }
}

// Takes the next near misses, and returns how many of them are listed, from the first on.
pub fn Quota.admit(edit self, near_misses: Listing) -> Size {
  count = if @limit is some(limit) {
    min(near_misses.count, limit - @listed_count)
  } else {
    near_misses.count
  }

  @listed_count += count
  if count < near_misses.count { @has_left_out = true }
  count
}

pub fn Quota.has_room(self) -> Bool { @listed_count != @limit }
