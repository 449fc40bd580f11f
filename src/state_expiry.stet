// Which minutes are kept, and how the others are removed. src/expiry.stet says when.
part of state

// The part of the window that's still there.
pub fn State.kept(self, window: Window) -> Window {
  Window { ..window, oldest: max(window.oldest, @kept_from) }
}

// A JOIN is about to replace a forgotten sender. Its minutes have to stay expired, or they could be
// balanced without it if --keep were raised. There may be too many to remove in one change.
fn State.close_minutes_of(edit self, key: MemberKey) {
  left_at = @members.get(key)?.left_at else return
  @kept_from = max(@kept_from, minute_of_leave(left_at) + 1)
}

// Whether a minute still has reports, though a sender that was there for it may have been replaced.
pub fn State.is_closed(self, minute: Minute) -> Bool {
  minute < @kept_from and @reports.count_under(minute) > 0
}

// Removes the oldest minute and returns true, if it has expired. It has to go all at once, with the
// senders that left in it, since what was left of it might not balance.
pub fn State.expire_one(edit self, window: Window) -> Bool {
  claim result
    == (any key: Key { (old @reports).has(key) and key.0 < window.oldest } or any key: MemberKey {
      (old @members).row(key)?.left_at is some(at) and at < beginning(window.oldest)
    })

  claim identical(@pipelines, old @pipelines)

  // **Missing tallies.** A report only goes once it has expired, and with all the rest of its
  // minute.
  claim every key: Key {
    @reports.row(key) == (old @reports).row(key)
      or (key.0 < window.oldest and every other: Key {
        if other.0 == key.0 { not @reports.has(other) }
      })
  }

  // A joined sender only goes once its LEAVE's minute has expired, and no report is left of any
  // minute that it was there for.
  claim every key: MemberKey {
    @members.row(key) == (old @members).row(key)
      or (not @members.has(key)
        and (old @members).row(key)?.left_at is some(at)
        and at < beginning(window.oldest)
        and at < beginning(@kept_from)
        and every other: Key {
          if beginning(other.0) <= at { not @reports.has(other) }
        })
  }

  // A mark goes exactly when its minute's reports do, or the senders that left in it.
  claim every mark: Mark {
    @marks.has(mark) == ((old @marks).has(mark) and not @has_removed(mark.0, old self))
  }

  // That minute then stays expired, and nothing later has to.
  claim every key: Key {
    if (old @reports).has(key) and not @reports.has(key) { key.0 < @kept_from }
  }

  claim old @kept_from <= @kept_from <= max(old @kept_from, window.oldest)
  claim @kept_from == old @kept_from or @has_removed(@kept_from - 1, old self)
  claim if (old self).knows_last_reports() { @knows_last_reports() }

  minute = @first_minute() else return false
  if minute >= window.oldest { return false }
  @remove_reports_of(minute)
  _ = @marks.remove_range(:under(minute))
  @remove_members_through(minute)
  @kept_from = max(@kept_from, minute + 1)

  // The claim about marks passes without these, but only after a long search.
  prove @has_removed(minute, old self)
  prove every other: Minute {
    if other != minute { not @has_removed(other, old self) }
  }

  true
}

// The earliest minute that has a report or a LEAVE.
fn State.first_minute(self) -> Minute? {
  claim every key: Key {
    if @reports.has(key) { result is some(first) and first <= key.0 }
  }

  claim every key: MemberKey {
    if @members.row(key)?.left_at is some(at) { result is some(first) and beginning(first) <= at }
  }

  claim if result is some(first) {
    any key: Key { @reports.has(key) and key.0 == first }
      or any key: MemberKey { @has_left_in(key, first) }
  }

  var rows = @reports.all()
  reported = rows.next().map(row => row.key().0)
  left_in = @first_leave() else return reported
  min(reported else left_in, left_in)
}

// It has to be the earliest minute that has any.
fn State.remove_reports_of(edit self, minute: Minute) {
  claim every key: MemberKey {
    is_done = (old @last_reported).row(key) == minute and (old @reports).has((minute, key.0, key.1))
    @last_reported.row(key) == if is_done { none } else { (old @last_reported).row(key) }
  }

  keys = @reports.all().under(minute).keys()
  prove every key: Key { keys.has(key) == (key.0 == minute and @reports.has(key)) }
  for at, (_, stage, sender) in keys {
    invariant every key: MemberKey {
      is_done = (old @last_reported).row(key) == minute and keys[..at].has((minute, key.0, key.1))
      @last_reported.row(key) == if is_done { none } else { (old @last_reported).row(key) }
    }

    if @last_reported.get((stage, sender)) == minute { @last_reported.remove((stage, sender)) }
  }

  _ = @reports.remove_range(:under(minute))
}

fn State.remove_members_through(edit self, minute: Minute) {
  claim identical(self, State { ..old self, members: @members })
  claim every key: MemberKey {
    if (old @members).row(key)?.left_at is some(at) and at < beginning(minute) + 1m {
      not @members.has(key)
    } else {
      @members.row(key) == (old @members).row(key)
    }
  }

  for key in @leavers_through(minute) { @members.remove(key) }
}
