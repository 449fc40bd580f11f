// What a service keeps about some messages, in place of a list of them.

pub const max_count = 1_000_000_000_000
pub const max_id: i128 = 0xffff_ffff_ffff_ffff

pub type Count = Int where 0 <= it <= max_count
pub type Sum = i128 where 0 <= it <= max_count * max_id

// The sums are exact, and don't wrap. Each copy of a message counts again.
pub data Counter {
  count: Count = 0,
  ids: Sum = 0,     // the sum of the identifiers
  hashes: Sum = 0,  // the sum of their hashes
}

// The first output of SplitMix64 when it's seeded with the identifier. Senders use the same hash.
pub fn hash(id: u64) -> u64 {
  var mixed = id +% 0x9e37_79b9_7f4a_7c15
  mixed = (mixed ^ (mixed >> 30)) *% 0xbf58_476d_1ce4_e5b9
  mixed = (mixed ^ (mixed >> 27)) *% 0x94d0_49bb_1331_11eb
  mixed ^ (mixed >> 31)
}

expect hash(0) == 0xe220_a839_7b1d_cdaf
expect hash(1_234_567) == 6_457_827_717_110_365_317

// Returns none if no set of messages could have these sums.
pub fn Counter.of(count: i128, ids: i128, hashes: i128) -> Counter? {
  if not 0 <= count <= max_count { return none }
  if not (0 <= ids <= count * max_id and 0 <= hashes <= count * max_id) { return none }
  Counter { count: Int(count), ids, hashes }
}

// Whether counting more messages, or none, could turn this counter into `later`.
pub fn Counter.can_grow_into(self, later: Counter) -> Bool {
  self == later or (@count < later.count and @ids <= later.ids and @hashes <= later.hashes)
}

expect Counter.of(1, max_id, max_id) is not none
expect Counter.of(1, max_id + 1, 0) is none
expect Counter.of(1, 0, max_id + 1) is none
expect Counter.of(0, 0, 1) is none
expect Counter.of(max_count + 1, 0, 0) is none

// Counters that have been added up, or the difference of two such totals.
pub data Total { count: i128 = 0, ids: i128 = 0, hashes: i128 = 0 }

pub fn Counter.total(self) -> Total { Total { count: @count, ids: @ids, hashes: @hashes } }

pub fn Total.plus(self, other: Total) -> Total {
  Total { count: @count + other.count, ids: @ids + other.ids, hashes: @hashes + other.hashes }
}

pub fn Total.minus(self, other: Total) -> Total {
  Total { count: @count - other.count, ids: @ids - other.ids, hashes: @hashes - other.hashes }
}

// Returns the message that a total consists of, if there's just one.
// The identifiers alone would turn the loss of 1 and 3 into two copies of 2, which is what the
// hashes are for.
pub fn Total.sole_message(self) -> u64? {
  require @count > 0

  claim every id: u64 {
    (result == id) == (@ids == @count * id and @hashes == @count * hash(id))
  }

  id = try u64.of(@ids / @count)
  if @ids == @count * id and @hashes == @count * hash(id) { id } else { none }
}
