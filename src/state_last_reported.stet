// Keeps the last minute that each sender is counted or awaited in, so that a JOIN needn't search
// every minute for its name. An index of the reports would more than double their memory.
part of state

// Whether a sender is counted or awaited in a minute that's kept.
fn State.has_kept_report(self, key: MemberKey, window: Window) -> Bool {
  claim if @knows_last_reports() {
    result == any minute: Minute {
      not @has_expired(minute, window) and @reports.has((minute, key.0, key.1))
    }
  }

  @last_reported.get(key) is some(last) and last >= @kept(window).oldest
}

// The table isn't saved, so each start has to fill it. A change for each minute takes far less
// memory than one for them all, and going backward puts each sender in just once.
pub fn find_last_reports() {
  var end = database.state().end_of_reports()
  loop {
    end = database.change(rules.no_caller(), (state, tx) => {
      tx.allow_when_full()  // If a server that's short of memory can't start, nothing expires.
      state.note_minute_before(end)
    }) else return
  }
}

// Returns the minute, which is the last before `end` that has any reports.
fn State.note_minute_before(edit self, end: Minute) -> Minute? {
  claim identical(self, State { ..old self, last_reported: @last_reported })

  var earlier = @reports.all().before(end).reversed()
  minute = (try earlier.next()).key().0
  for key in @reports.all().under(minute).keys() { @note_report(key) }
  minute
}

fn State.put_report(edit self, key: Key, report: Report) {
  @reports.put(key, report)
  @note_report(key)
}

fn State.note_report(edit self, key: Key) {
  (minute, stage, sender) = key
  if @last_reported.get((stage, sender)) is some(last) and last >= minute { return }
  @last_reported.put((stage, sender), minute)
}
