// Finds the joined senders that have said nothing for a long time. Nothing is saved about that, so
// a new --silence applies to the past too.
part of state

// Sets `is_silent` in one stage's sources.
fn State.flag_silent(
  self,
  edit sources: List<Source>,
  minute: Minute,
  stage: Name,
  window: Window,
  silence: Duration,
) {
  joined_by = minutes.start(minute) - silence
  idle = sources.filter_map(source => {
    if (try source.idle_until) <= joined_by { source.sender } else { none }
  })

  first = max(minute - silence / 1m, @kept(window).oldest)
  silent = @without_reports(Set.of(idle), stage, first, minute)
  for edit source in sources {
    source.is_silent = source.sender is some(sender) and silent.has(sender)
  }
}

// The senders that have no report in any minute from `first` up to `end`, but not including it.
// --silence may be very long, so this skips the minutes that have no reports.
fn State.without_reports(
  self,
  take senders: Set<Name>,
  stage: Name,
  first: Int,
  end: Minute,
) -> Set<Name> {
  var reached = end
  while not senders.is_empty()
      and @last_reported_before(reached) is some(minute)
      and minute >= first {
    @remove_reported(edit senders, minute, stage)
    reached = minute
  }

  senders
}

fn State.last_reported_before(self, end: Minute) -> Minute? {
  var rows = @reports.all().before(end).reversed()
  rows.next().map(row => row.key().0)
}

// Either the senders or the reports may number thousands, so this goes through whichever are fewer.
fn State.remove_reported(self, edit senders: Set<Name>, minute: Minute, stage: Name) {
  if senders.size <= @reports.count_under((minute, stage)) {
    senders.retain(sender => not @reports.has((minute, stage, sender)))
  } else {
    for key in @reports.all().under((minute, stage)).keys() { senders.swap_remove(key.2) }
  }
}
