// Some of a plan's doors or bedrooms, with a bit for each. Counting up through the bits visits
// every subset, so a claim can speak of all the ways to set the doors or to leave windows open.
pub data Subset { bits: u32 = 0 }

pub fn Subset.of(members: [Int]) -> Subset {
  var bits: u32 = 0
  for member in members { bits |= u32(1) << member }

  Subset { bits }
}

pub fn Subset.has(self, member: Int) -> Bool { ((@bits >> member) & 1) == 1 }
pub fn Subset.includes(self, other: Subset) -> Bool { (@bits & other.bits) == other.bits }
pub fn Subset.count(self) -> Int { @bits.count_ones() }

pub fn Subset.toggled(self, member: Int) -> Subset {
  claim every other in 0..32 { (result.has(other) != @has(other)) == (other == member) }

  Subset { bits: @bits ^ (u32(1) << member) }
}

// The members that are in just one of the two.
pub fn Subset.differences(self, other: Subset) -> Subset { Subset { bits: @bits ^ other.bits } }

pub fn Subset.members(self) -> List<Int> {
  List.filled_by(32, member => Int(member)).filter(member => @has(member))
}

// How many subsets there are of this many things. Their bits run from 0 to just below that.
pub fn ways(things: Int) -> u32 { u32(1) << things }

pub proof fn same_members_are_equal(one: Subset, other: Subset, things: Int) {
  require 0 <= things < 32 and one.bits < ways(things) and other.bits < ways(things)
  require every member in 0..32 { member >= things or one.has(member) == other.has(member) }
  claim one == other by bits
}

expect Subset.of([4, 1]).members() == [1, 4]
expect Subset.of([4, 1]).toggled(4).toggled(0) == Subset.of([0, 1])
expect Subset.of([0, 1]).differences(Subset.of([1, 5])).members() == [0, 5]
expect Subset.of([0, 3, 9]).count() == 3
expect ways(3) == 8
