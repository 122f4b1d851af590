// What a search keeps of the near misses that it finds.
import ./cases { NearMiss }
import ./formats { Format }

// Some near misses, in the order in which they were added. A list that's printed keeps them as
// `Lines`, so that each core writes its own. Judging needs only their `Inputs`.
pub trait NearMisses: Owned + Copy {
  spec inputs(self) -> [Int]

  empty(format: Format) -> Self
    claim result.inputs().is_empty()

  count(self) -> Int
    claim result == @inputs().size

  // Says that about this many more are coming.
  make_room(edit self, count: Size)
    claim @inputs() == (old self).inputs()

  add(edit self, miss: NearMiss)
    claim @inputs() == (old self).inputs() + [miss.input]

  append(edit self, later: Self)
    claim @inputs() == (old self).inputs() + later.inputs()

  keep_first(edit self, count: Size)
    require count <= @count()
    claim @inputs() == (old self).inputs()[..count]
}

pub data Inputs { all: List<Int> }

pub Inputs is NearMisses {
  spec fn inputs(self) -> [Int] { @all }
  fn empty(_format: Format) -> Inputs { Inputs { all: [] } }
  fn count(self) -> Int { @all.size }
  fn make_room(edit self, count: Size) { @all.reserve(count) }
  inline fn add(edit self, miss: NearMiss) { @all.push(miss.input) }
  fn append(edit self, later: Inputs) { @all.extend(later.all) }
  fn keep_first(edit self, count: Size) { @all.truncate(count) }
}
