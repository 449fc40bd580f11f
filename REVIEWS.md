# Reviews

## 2027-01-09, of commit 912bad2
All of this was tried on the built server. Unless it's given otherwise, the pipeline is `gateway: g1`
and `push:`, M is a minute half an hour ago, times are seconds after M's start, and all senders but
g1 are in push.

### Bugs
**1. JOINs that are refused as `full` hold up everybody's tallies, and many go unanswered.**
- *Input:* 10,000 senders have joined, with names like `push-7d9f8b6c5d-00001`, and 9,000 of them
  left earlier in the day, as after ten deploys of 1,000. The next deploy's 1,000 processes each send
  JOIN once a second, since README.md says to send it until it's acknowledged. The 1,000 that are
  still running send 100 tallies a second between them, for a minute.
- *Right answer:* `ERR full` for the JOINs, and a prompt `OK` for each tally. This is within the
  limits, and a refused JOIN shouldn't cost running senders their reports. With 9,000 senders to begin
  with, so that the same JOINs get `OK`, all 6,000 tallies were answered within 10 ms.
- *What it did:* 1,332 of the 6,000 got no reply and weren't saved, so their senders showed as
  `missing`. Half of the rest took over 11 s, and the slowest 28 s. It got worse for as long as the
  JOINs went on, which could be hours, until a LEAVE expires. No false loss showed. At 300 JOINs a
  second it kept up.
- With 64-byte names, 3,000 refused JOINs took 25 s, where 10,000 accepted ones had taken 0.6 s.
  Accepted ones were as slow (3,000 in 27 s) just after a restart with a `--keep` that made the server
  forget the 10,000.

**2. A handover shows a false duplicate if a late last tally overtakes its LEAVE.**
- *Input:* old joins at -600, and new at 20. g1 passes 101 to old, which stops at 40 with it still
  queued. new takes it over, and sends it at 45. The collector can't be reached until 290, so old goes
  on sending fresh tallies, and resending its LEAVE. Then these arrive first, all with `at` 290: g1's
  (`in` and `out` 101, `last` 30), old's (`in` and `held` 101, `last` 30) and new's (`out` 101, `last`
  45).
- *Right answer:* no duplicate, since 101 was delivered once. Every sender did as "Deploys" says, which
  only asks for an `at` that's no earlier than the LEAVE. Rule 11 in NOTES.md says that such a deploy
  invents none.
- *What it did:* `M push inside doubled 1 id=101` and `M push holding 1`, and `doubled=1` in `SUMMARY`.
  It's withdrawn when old's `LEAVE` at 40 arrives, so it's brief unless that's lost too.

### Gaps, for the owner to decide
I saw each of these. All but the first and the last two are in README.md or NOTES.md.
- **A queue that's lost in a crash reads `holding`, and never `lost` or `waiting`.** a receives 101
  and 102, sends 101, and reports 102 as `held` at 300. It crashes, and gets a LEAVE at 320. The
  minute stays `push inside balanced` and `push holding 1`, with `lost=0` and `waiting=0`. "Limits"
  says that a crash leaves its unfinished minutes waiting.
- **A real loss beside a silent sender reads `waiting`.** With `--silence 5m`, a and b join at -600,
  g1 sends 101 and 102, and b gets 101. It's `push/a=missing`, with `lost=0`, and a LEAVE from after
  the minute doesn't help. Nor does `behind` show. So after a crash at night, that stage reports no
  loss until morning, and those minutes never do unless the LEAVE is dated before them. This is the
  open question in NOTES.md.
- **A silent sender's duplicate reads `balanced`** until its tally comes.
- **A sender that the server doesn't know of shows as a loss,** in spite of SPEC.md's "a missing tally
  is never reported as lost messages". It gave `lost 1 id=102` for an unlisted sender that had
  reported on the minute before, and for one that mistyped its stage.
- **A false loss can be permanent:** after a LEAVE that's dated too early (the correction gets
  `conflict`), or when a straggler reaches a sender that has restarted (its tally is `partial`).
- **Counts are net.** Two lost messages and a duplicate read `lost 1`, with no identifier.
- **Anyone who can reach the port can erase a finding for good.** One contradictory tally in g1's name
  turned `lost 1 id=102` into `gateway/g1=disputed`.
- **`--silence` can be slow.** With `--silence 1h`, and 5,000 silent and 5,000 running senders, an
  hour's `PROBLEMS` took 3.8 s, against 0.5 s without it. At that rate, which is README.md's, a day
  with `--silence 12h` would take a quarter of an hour. I didn't run that.
- **A tally with traffic that overtakes its JOIN uses up the name.** It's `partial`, and then the JOIN
  gets `conflict`, and the resent tally is `partial` again. The sender has broken step 1 of "Deploys",
  but "one that was sent before it joined is judged afresh" suggests that it can recover.
- **A data file that's cut short is taken for an interrupted write.** With half of `state.1` gone, the
  server started with 17 of 52 acknowledged tallies, and only a line in the log. A duplicate by an
  unlisted sender was among those lost. A changed byte, or an empty or missing file, stops it with 4.

### What else I tried, and found nothing wrong with
- 1,350 random minutes against a model written from README.md, with listed, unlisted, joined, departed
  and silent senders, ties at the deadlines, and restarts. Every line of `MINUTE` agreed.
- Times from year 0 to 9999, offsets, leap seconds and nanoseconds; empty, oversized and non-UTF-8
  datagrams; pipelined, half-closed and overlong queries; options from `1us` to `100000d`; and
  pipeline files with CRLF or a byte-order mark.
- Eight kills while busy (all 11,772 acknowledged tallies survived), a disk that refuses writes and
  then recovers, a data folder that's moved, removed or reached by a link, and a second server on it.
- A minute with 13,000 senders of the longest names, 20 queries at once beside tallies, expiry while
  running, a forgotten name joining again, and an edit of the pipeline.

I didn't move the server's clock.

## 2027-01-09, a second look, of commit 196c11f
This looked where the review above didn't, and has the same conventions. The code hasn't changed
since, so that review's two bugs are still open. Whatever moves the server's clock ran the real `main`
in a simulation. The rest was tried on the built server.

### Bugs
**3. When a queue is handed over a second time, a missing tally is reported as a lost message.**
- *Input:* 101 stays queued in push through two deploys. Every datagram gets `OK`.
  1. old joins at -600, and mid at 20. g1 reports 101 (`last` 30, `at` 510).
  2. old leaves at 40, with a last tally of `in` and `held` 101 (`last` 30, `at` 40).
  3. mid takes it over, and reports `held` 101 (`last` 45, `at` 480). It has no other message of M.
     `PROBLEMS` rightly gives `M push holding 1`.
  4. new joins at 490, and takes the queue at 500. mid leaves at 505, and its last tally has all five
     counters empty (`last` 500, `at` 505), since `held` is what's in its queues now.
  5. new's tally hasn't come.
- *Right answer:* `waiting`, with `push/new=missing`. 101 is in new's queue, new's JOIN was
  acknowledged, the LEAVEs are truthful, and each handover took seconds. SPEC.md says that a missing
  tally is never reported as lost messages, and rules 10 and 11 in NOTES.md say so for deploys. The
  server does answer that way if mid had also handled another message of M, or still counts 101 as
  `held` in its last tally.
- *What it did:* `M push inside lost 1 id=101`, with nobody awaited, and `lost=1 waiting=0` in
  `SUMMARY`. An outdated tally of new's (empty, `at` 495) changed nothing. The loss stood until a tally
  of new's from after the handover came, and none will if new crashes first.
- The program follows rule 4 of "Deploys" in README.md here, so that rule and those promises disagree.

**4. A pipeline edit is ignored for hours if the clock was ahead at startup, and false losses show.**
- *Input:* the server has run with `gateway: g1` and `push: p1`. At 09:00, `filter: f1` is put between
  them, and it restarts with its clock 8 hours ahead, as on a machine that has just booted. Five
  seconds later the clock is put right. No sender's clock is ever wrong. For 09:10, g1 reports 1 and 2,
  f1 drops 2 and passes 1 on, and p1 reports 1.
- *Right answer:* `OK` for all three, and no finding. README.md says that an edit applies from the next
  minute. The one exception in NOTES.md needs tallies that were saved ahead of the clock, and there
  were none.
- *What it did:* f1 got `ERR unknown_stage`, and 09:10 read `push arriving lost 1 id=2`. f1 was still
  refused for 15:00. Another restart mended the minutes after it, but 09:10 kept its false loss.

### Gaps, for the owner to decide
- **A start that fails still changes the pipeline.** I started it with a file that lacked `filter`,
  and it exited with 1, since its port was in use. I put the file back, and started it in the next
  minute. That minute refused f1 as `unknown_stage`, and read `push arriving lost 1 id=102` for a
  message that f1 had dropped. Any minutes until the next start keep the failed start's file.
- **A queue that's taken over just after the LEAVE can leave its minute waiting for good.** old leaves
  at 40, new takes its queue at 45, and old's last tally says so (`held` empty, `last` 45, `at` 50).
  That isn't final, so a real `lost 1 id=102` turned into `push/old=stale`. "Deploys" doesn't say that
  handing a queue over is part of the work that has to stop first. With bug 3, it's only safe for a
  leaver to go on counting its queue as `held`, and nothing tells it to.
- **One straggler erases a later stage's delay.** A minute read `push delayed 105s`. Then g1 got one
  more message at 300, and dropped it. That left only `gateway delayed 240s`, and push had `late=0`.
  A delay early in a minute doesn't show either: a message that left g1 at 1 and push at 69 gave no
  finding. Both follow from README.md's definition.
- **A finding can go back to `waiting` just before it expires.** old leaves at 59, and its last tallies,
  at 61, include an empty one for M+1. Once M had expired, old was forgotten, and M+1 went from
  `lost 1 id=102` to `push/old=stale`.
- **Senders shouldn't all report at the same instant,** and README.md doesn't say so. A burst of 600
  tallies was all answered, but half of a burst of 6,000 overflowed the socket. That's 100 senders
  with an hour's tallies each.

### What else I tried, and found nothing wrong with
- 1,840 random minutes that followed each message through three stages, with drops, copies, queues and
  up to three handovers in a row, and no loss. Tallies and LEAVEs came in any order, with a query after
  each. Five showed a false loss, all among the 920 in which leavers stop counting what they've handed
  over, as in bug 3. The other 920 showed none.
- A whole day of 10,000 joined senders, each counted in every minute. It named the one lost message
  among 14.4 million, in 14 s. It took 1.5 GB of memory and 2.4 GB of disk, and 11 s to restart.
- 2,000 tallies a second, which is README.md's advice for 1,000 senders, beside three queries over a
  day of ten deploys, and while either of those days was expiring. All were answered within 0.2 s.
- Running out of memory. It answered `down`, still took queries, restarted, and recovered by expiry.
- Data saved by commits 6541fa4, 27ef175 and a29bc98, which read the same after an upgrade. On going
  back, the first two refused to start, rather than lose data.
- A 135 MB answer, 50 clients that stop reading beside 800 idle ones, and 20,000 queries on one
  connection.
- With joined senders, a clock that leaps two days ahead and back, and one that's put back five hours.
