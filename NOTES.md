# Notes

## Rules that must always hold
1. A missing tally is never reported as lost messages.
   - While the server remembers a sender whose tally it lacks, or that it turned a stage's traffic
     away for want of room, no check that needs that tally reports a loss or a duplicate. Nor does one
     that needs a stage with no believed tally. Without `--silence`, nobody is silent, and such a
     check gets no verdict at all.
   - A check doesn't need the tally of a sender that joined after its patience had run out, or that
     left before the minute began, unless that sender is counted or awaited.
   - Once a JOIN is acknowledged, a missing or outdated tally of that sender's never shows as a loss
     or a duplicate, if its LEAVE is truthful and messages reach it within the patience. The exception
     is a queue that's handed on at the very time of a JOIN (README.md, Limits).
2. Equal counts with different identifier sums never pass as balanced.
3. A loss is charged only to the first stage where it appears.
4. What the server has replied to is safe from a crash, and safe to resend. An acknowledged tally,
   JOIN or LEAVE survives a crash. So does the wait for a sender whose tally was refused, or its
   stage's mark, once the reply is sent. Resending a tally, accepted or refused, or an acknowledged
   JOIN or LEAVE changes nothing, whenever it arrives. The exception is a tally that came before its
   time, or before its sender joined, which is judged afresh.
5. A refused tally's counts are never added in, and a refused JOIN or LEAVE changes nothing.
6. Deliberate drops, group copies and messages that are still queued are never called lost or
   doubled, and every other difference is reported once the reports are complete. What a sender
   held when it left is no longer queued, unless another of its stage's senders counts it.
7. A message is named only if it alone explains the whole difference.
8. A stage is never shown as `holding` merely because the tallies of the stage before it are missing,
   or were taken while that stage was still sending.
9. When senders join, leave and report as README.md says, a deploy hides no loss or duplicate, and
   invents none, however often a queue is handed over, and in whatever order the datagrams arrive.
   The two exceptions are a queue that's handed on at the very time of a JOIN, and a leaver that's
   forgotten before a later minute that it reported on (README.md, Limits).
10. With `--silence`, a healthy minute whose other reports are complete doesn't wait for a silent
    sender.
11. A start that exits without listening on both ports changes no minute's pipeline. One that
    succeeds applies its file before it answers anything. No move of the clock changes the pipeline
    of a minute that has a sender counted or awaited.
12. Refused JOINs don't hold up running senders' tallies. A JOIN costs about the same however many
    senders are remembered or have just been forgotten, and however many minutes are kept.

## Other rules
### Datagrams and connections
- A datagram gets no reply if it's too long, doesn't begin with `TALLY `, `JOIN ` or `LEAVE `, or is
  shorter than its reply would be.
- A tally is compared only with its sender's newest, so a contradiction of an older one is missed.
- A listed sender counts toward a minute's 2,000 only once it has reported, and a joined one once it's
  counted or awaited.
- If an awaited sender or a mark can't be saved, the reply is `down` in place of `partial`, `future`
  or `full`.
- A time may have an offset or a fraction. A reply gives it in UTC.
- A JOIN or LEAVE from before 1970 is `expired`.
- A query of over 256 bytes, or five idle minutes, closes the connection.

### Findings
- A `waiting` line names joined senders among the unlisted ones, in the order of their names. If one
  check names `push/*=missing` and another names a sender of push, `PROBLEMS` has both, with `*`
  last. A mark counts as one of the ten that a line names, so it may be among the `+N`.
- A JOIN stands as a tally for `behind` too, but never as a *final* tally, even if the LEAVE has the
  same time.
- Each check is settled by itself, so a stage's `inside` can be `balanced` while its `arriving` waits
  for a silent sender.
- A silent sender still keeps its stage from being `behind`, and from going quiet.
- Only a sender's own tallies end its silence, whether they're believed, disputed or left it awaited.
  One for a later minute doesn't, and nor does being listed in an earlier one.
- `SUMMARY` has the stages in the order that they first appear in its minutes, and counts for each
  only the minutes whose pipelines have it.

### Pipelines, clocks and expiry
- The very first pipeline covers all the time before it.
- If tallies are already saved for the next minute or later, as when the clock is behind, the file
  applies from after the last of those minutes, and the log says so. If the server and a sender once
  had clocks that were both far ahead, edits wait that long, unless the data folder is cleared.
- The server looks every second for a clock that has been put back. As at a start, the file then
  applies to each later minute that's after the last saved tally, even one that had already passed.
- Once a minute's tallies have been removed, it and all earlier minutes stay `expired`, even if the
  clock goes back or `--keep` is raised. Until then, either of those makes it a kept minute again.
  The senders that left in a minute are removed with it, and count as its tallies do for this rule.
  Once a JOIN has taken a forgotten sender's name, that sender's minutes stay `expired` too, and a
  query that's under way leaves out those that are still to be removed.
