// Finds and counts the senders that have left, without visiting the others.
//
// The store can count a range of an index, but a proof only knows its count of a single key. So a
// LEAVE has a key for each of four blocks of minutes that it's in, and a range is counted block by
// block. A day takes at most 24 blocks.
part of state

// How many minutes a block has. A block's number is its first minute divided by its width.
type Width = Int where it is 1 | 8 | 64 | 512

// The store's counts stop here, which is far more rows than memory can hold.
type RowCount = Int where it < 1 << 50

// There's an index for each width, whose keys are the blocks' numbers.
data MemberIndexes {
  by_1: store.Index<Int>,
  by_8: store.Index<Int>,
  by_64: store.Index<Int>,
  by_512: store.Index<Int>,
}

MemberIndexes is store.Indexes<MemberKey, Member> {
  fn add_keys(edit self, _key: MemberKey, member: Member) {
    if member.left_at is some(at) {
      minute = at.seconds().floor_div(60)
      @by_1.add(minute)
      @by_8.add(minute.floor_div(8))
      @by_64.add(minute.floor_div(64))
      @by_512.add(minute.floor_div(512))
    }
  }
}

fn minute_of_leave(at: Moment) -> Minute {
  minutes.containing(at) else panic("a LEAVE's minute was once kept")
}

// The earliest minute that has a LEAVE, from `from` on.
fn State.first_leave(self, from: Int = Int.min_value()) -> Minute? {
  claim every key: MemberKey {
    if @members.row(key)?.left_at is some(at) and at.micros() >= from * 60_000_000 {
      result is some(first) and beginning(first) <= at
    }
  }

  claim if result is some(first) {
    first >= from and any key: MemberKey { @has_left_in(key, first) }
  }

  (_, member) = try @members.all_by(it => it.by_1).from(from).limit(1).to_list().first()
  minute_of_leave(try member.left_at)
}

fn State.leavers_through(self, minute: Minute) -> List<MemberKey> {
  claim every key: MemberKey {
    result.has(key) == (@members.row(key)?.left_at is some(at) and at < beginning(minute) + 1m)
  }

  @members.all_by(it => it.by_1).through(minute).keys()
}

// Whether more than `limit` senders left before `end`. The widest blocks come first, so it seldom
// has to count them all.
fn State.has_more_leaves_than(self, limit: Size, end: Minute) -> Bool {
  claim result == (@leaves_before(end) > limit)

  var from: Int = @first_leave() else return false
  var count = 0
  while from < end and count <= limit {
    invariant from >= 0 and count == @leaves_before(min(from, end))
    invariant from >= end or count == @leaves_before(from / widest(from, end) * widest(from, end))

    width = widest(from, end)
    found = @count_block(width, from / width)
    count += found
    from = (from / width + 1) * width

    // There may be years to the next LEAVE, as after a leap of the clock.
    if found == 0 and from < end { from = @first_leave(from) else end }
  }

  count > limit
}

// The width of the widest block that has `minute` in it, and not `end`.
fn widest(minute: Int, end: Int) -> Width {
  if minute / 512 < end / 512 { return 512 }
  if minute / 64 < end / 64 { return 64 }
  if minute / 8 < end / 8 { 8 } else { 1 }
}

// How many senders left during a block.
fn State.count_block(self, width: Width, block: Minute) -> RowCount {
  spec first = block * width
  spec end = first + width
  claim result == @leaves_before(end) - @leaves_before(first)

  // The index has the same keys as a filter of the table, so it has as many.
  spec rows = match width {
    1 => @members.rows_with(it => it.by_1, block)
    8 => @members.rows_with(it => it.by_8, block)
    64 => @members.rows_with(it => it.by_64, block)
    512 => @members.rows_with(it => it.by_512, block)
  }

  spec inside = @members.entries().filter(((_, member)) => has_left_between(member, first, end))
  prove every key: MemberKey {
    rows.has(key) == (@members.row(key) is some(member) and has_left_between(member, first, end))
  }

  spec keys = inside.map(row => row.0)
  proof pigeonhole(keys, key => key, rows.keys())
  proof pigeonhole(rows.keys(), key => key, keys)
  prove inside.size == rows.size()
  match width {
    1 => @members.count_by(it => it.by_1, block)
    8 => @members.count_by(it => it.by_8, block)
    64 => @members.count_by(it => it.by_64, block)
    512 => @members.count_by(it => it.by_512, block)
  }
}
