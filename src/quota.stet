// Counts a search's near misses as they're found, and says which are within `--limit`.
import ./near_misses { NearMisses }

pub type Limit = Int where it >= 1

pub type Quota {
  pub readonly limit: Limit?,
  found_count: Int = 0,
  // The inputs of every near miss so far, and of those that are listed.
  pub readonly found: ProofOnly<List<Int>> = proof_only([]),
  pub readonly listed: ProofOnly<List<Int>> = proof_only([]),
}
  claim @found_count == @found.size
  claim if @limit is some(limit) and limit < @found.size {
    @listed == @found[..limit]
  } else {
    @listed == @found
  }

pub fn Quota.new(limit: Limit?) -> Quota {
  claim result.limit == limit, result.found.is_empty()

  Quota { limit }
}

// Returns how many near misses are listed.
pub fn Quota.near_miss_count(self) -> Int {
  claim result == @listed.size

  if @limit is some(limit) { min(@found_count, limit) } else { @found_count }
}

pub fn Quota.has_left_out(self) -> Bool {
  claim result == (@listed.size < @found.size)

  @near_miss_count() < @found_count
}

pub fn Quota.has_room(self) -> Bool {
  claim result == not (@limit is some(limit) and @found.size >= limit)

  @near_miss_count() != @limit
}

// Those of the next near misses that are within the limit.
pub spec fn Quota.share_of(self, inputs: [Int]) -> [Int] {
  if @limit is some(limit) and 0 <= limit - @listed.size < inputs.size {
    inputs[..limit - @listed.size]
  } else {
    inputs
  }
}

// Takes the next near misses, and returns how many of them are listed, from the first on.
pub fn Quota.admit(edit self, near_misses: any NearMisses) -> Size {
  claim result <= near_misses.count(),
    near_misses.inputs()[..result] == (old self).share_of(near_misses.inputs())
  claim @limit == old @limit, @found == old @found + near_misses.inputs()
  claim @listed == old @listed + near_misses.inputs()[..result]

  count = if @limit is some(limit) {
    min(near_misses.count(), limit - @near_miss_count())
  } else {
    near_misses.count()
  }

  @found = proof_only(@found + near_misses.inputs())
  @listed = proof_only(@listed + near_misses.inputs()[..count])
  @found_count += near_misses.count()
  count
}
