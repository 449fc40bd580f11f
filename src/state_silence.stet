// Finds the joined senders that have said nothing for a long time. Nothing is saved about that, so
// a new --silence applies to the past too.
part of state

// Sets `is_silent` in one stage's sources.
fn State.flag_silent(
  self,
  edit sources: List<Source>,
  minute: Minute,
  stage: Name,
  window: Window,
  silence: Duration,
) {
  claim sources.size == (old sources).size
  claim every at, source in old sources {
    sources[at] == match source {
      :stand_in(StandIn { sender, joined_at, .. }) => Source.stand_in(StandIn {
        sender,
        joined_at,
        is_silent: @has_been_silent((stage, sender), joined_at, minute, window, silence),
      })
      :reporter(_, _) | :mark => source
    }
  }

  candidates = sources.filter_map(source => long_joined(source, minute, silence))
  first = max(minute - silence / 1m, @kept(window).oldest)
  silent = @without_reports(Set.of(candidates), stage, first, minute)
  for edit source in sources {
    is_silent = long_joined(source, minute, silence) is some(sender) and silent.has(sender)
    if edit source is :stand_in(stand_in) { stand_in.is_silent = is_silent }
  }
}

// A source's sender, if its JOIN stands as its tally, and is at least `silence` before the minute.
fn long_joined(source: Source, minute: Minute, silence: Duration) -> Name? {
  :stand_in(stand_in) = source else return none
  if minutes.start(minute) - stand_in.joined_at >= silence { stand_in.sender } else { none }
}

// The senders that have no report in any minute from `first` up to `end`, but not including it.
// It begins with the latest, where a sender that's running will be found.
fn State.without_reports(
  self,
  take senders: Set<Name>,
  stage: Name,
  first: Minute,
  end: Minute,
) -> Set<Name> {
  claim every sender: Name {
    result.has(sender)
      == ((old senders).has(sender) and every minute: Minute {
        if first <= minute < end { not @reports.has((minute, stage, sender)) }
      })
  }

  for minute in reverse first..end {
    if senders.is_empty() { break }
    @remove_reported(edit senders, minute, stage)
  }

  senders
}

// Either the senders or the reports may number thousands, so this goes through whichever are fewer.
fn State.remove_reported(self, edit senders: Set<Name>, minute: Minute, stage: Name) {
  claim every sender: Name {
    senders.has(sender) == ((old senders).has(sender) and not @reports.has((minute, stage, sender)))
  }

  if senders.size <= @reports.count_under((minute, stage)) {
    senders.retain(sender => not @reports.has((minute, stage, sender)))
  } else {
    keys = @reports.all().under((minute, stage)).keys()
    prove every sender: Name {
      @reports.has((minute, stage, sender)) == keys.has((minute, stage, sender))
    }

    prove every key in keys { key.0 == minute and key.1 == stage }
    for at, key in keys {
      invariant every sender: Name {
        senders.has(sender)
          == ((old senders).has(sender) and not keys[..at].has((minute, stage, sender)))
      }

      senders.swap_remove(key.2)
    }
  }
}
