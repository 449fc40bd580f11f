# Notes

## Settled questions
SPEC.md is a short brief. The owner has confirmed these answers.

- **When are reports complete?** A service can't know that no straggler is still on its way, so it
  never declares a minute finished. It sends running totals, with the time of the last message that
  it counted. Reports are complete when every sender concerned has one that was taken a set time
  (the *patience*) after the minute ended and after the last message that any of them counted.
- **When does a delay become a loss?** After the patience. If the message turns up later still, the
  next tallies withdraw the loss, so a verdict isn't final.
- **Is one sum enough to name a message?** No: two losses and a duplicate look like one loss, with a
  made-up identifier. So every count has a second sum, of the identifiers' hashes. Drops and copies
  carry both sums too, or nothing could be balanced across a filter or a group delivery.
- **What shape is the pipeline?** One chain of stages, each with any number of senders.
- **Who may send and read?** Anyone who can reach the ports. The brief has no accounts.
- **Does `partial` begin ten seconds before the minute?** No. Senders allow for their clocks.
- **What if a `partial` tally came before its minute began?** It's judged afresh when it's resent.
- **Is a tally disputed just because its `last` is before the previous `at`?** No. That would shut
  out senders whose `last` only lags.
- **Does a `partial` tally withdraw a loss?** No. Going back to `waiting` would hide real losses too.
- **Does `unknown_stage` make anything wait?** No, or one mistyped stage would hide every finding.
- **What if the clock or `--keep` moves?** A minute that was removed stays expired, and one that has
  a saved tally keeps its pipeline. "Other rules" has the details.
- **Can a stage go quiet while a joined sender of its own has sent nothing?** It can, if the stage
  has some believed tally, and that sender joined late enough: its JOIN stands as an empty tally, as
  it does for `behind`. Otherwise each deploy would take `holding` away from all the minutes before
  it.
- **Can a name join if an earlier pipeline listed it?** It can, unless it has a tally in a kept
  minute. The minutes that list it go on waiting for it as a listed sender.
- **What if a check is waiting only for silent senders, and the others' tallies don't balance?** It
  goes on waiting, and names them. A silent sender may still be handling messages, so settling it as
  `lost`, `doubled` or `mismatched` would break rules 1 and 10. The price is that a real loss there
  shows only as `waiting`, until that sender reports, or has a LEAVE from before the minute.
- **What if a stopped sender's fresh tally overtakes its LEAVE?** The server doesn't guess, since a
  real duplicate gives the same tallies. Senders wait for the LEAVE to be acknowledged.

## Rules that must always hold
1. A missing tally is never reported as lost messages. While the server remembers a sender whose
   tally it lacks, or that it turned a stage's traffic away for want of room, no check that needs
   that tally reports a loss or a duplicate. Nor does one that needs a stage with no believed tally.
   A check doesn't need the tally of a sender that joined after its patience had run out, or that
   left before the minute began, unless that sender is counted or awaited.
2. Equal counts with different identifier sums never pass as balanced.
3. A loss is charged only to the first stage where it appears.
4. Resent tallies, accepted or refused, change nothing, whenever they arrive, except that one that
   came before its time, or before its sender joined, is judged afresh.
5. Deliberate drops, group copies and messages that are still queued are never called lost or
   doubled, and every other difference is reported once the reports are complete. What a sender
   held when it left is no longer queued, unless another of its stage's senders counts it.
6. A message is named only if it alone explains the whole difference.
7. A tally that was acknowledged survives a crash. So does the wait for a sender whose tally was
   refused, or its stage's mark, once the reply is sent.
8. A refused tally's counts are never added in.
9. A stage is never shown as `holding` merely because the tallies of the stage before it are missing,
   or were taken while that stage was still sending.
10. Once a JOIN is acknowledged, a missing or outdated tally of that sender's never shows as a loss
    or a duplicate, if its LEAVE is truthful and messages reach it within the patience. The
    exception is a queue that's handed on at the very time of a JOIN.
11. When senders join, leave and report as README.md says, a deploy hides no loss or duplicate, and
    invents none, however often a queue is handed over, and in whatever order the datagrams arrive.
    The exceptions are that one, and a leaver that's forgotten before a minute that it reported on.
12. An acknowledged JOIN or LEAVE survives a crash, and resending it changes nothing. Nor does one
    that's refused change anything.
13. With `--silence`, a healthy minute whose other reports are complete doesn't wait for a silent
    sender.
14. Without `--silence`, nobody is silent, and no check is settled while it lacks a tally that it
    needs.
15. A start that exits without listening on both ports changes no minute's pipeline. One that
    succeeds applies its file before it answers anything.
16. Neither a failed start nor a move of the clock changes the pipeline of a minute that has a sender
    counted or awaited.
17. Refused JOINs don't hold up running senders' tallies. A JOIN costs about the same however many
    senders are remembered or have just been forgotten, and however many minutes are kept.

## Other rules
- A listed sender counts toward a minute's 2,000 only once it has reported, and is never turned away.
- A joined sender counts toward the 2,000 once it's counted or awaited, like any unlisted one.
- A `waiting` line names joined senders among the unlisted ones, in the order of their names. If one
  check names `push/*=missing` and another names a sender of push, `PROBLEMS` has both, with `*`
  last.
- Each check is settled by itself, so a stage's `inside` can be `balanced` while its `arriving` waits
  for a silent sender.
- A silent sender still keeps its stage from being `behind`, and from going quiet.
- Only a sender's own tallies end its silence, whether they're believed, disputed or left it awaited.
  One for a later minute doesn't, and nor does being listed in an earlier one.
- A JOIN never stands as a *final* tally, even if the LEAVE has the same time.
- A JOIN or LEAVE from before 1970 is `expired`.
- If an awaited sender or a mark can't be saved, the reply is `down` in place of `partial`, `future`
  or `full`.
- A mark counts as one of the ten senders that a `waiting` line names, so it may be among the `+N`.
- The pipeline file is read at startup, and an edit applies from the next minute. Earlier minutes
  keep the pipeline that they had, and the very first one covers all the time before it.
- If tallies are already saved for the next minute or later, as when the clock is behind, the file
  applies from after the last of those minutes, and the log says so. If the server and a sender once
  had clocks that were both far ahead, edits wait that long, unless the data folder is cleared.
- The server looks every second for a clock that has been put back. As at a start, the file then
  applies to each later minute that's after the last saved tally, even one that had already passed.
- The first stage's lateness is measured from the end of the minute.
- Once a minute's tallies have been removed, it and all earlier minutes stay `expired`, even if the
  clock goes back or `--keep` is raised. Until then, either of those makes it a kept minute again.
  The senders that left in a minute are removed with it, and count as its tallies do for this rule.
  Once a JOIN has taken a forgotten sender's name, that sender's minutes stay `expired` too, and a
  query that's under way leaves out those that are still to be removed.
- A tally is compared only with its sender's newest, so a contradiction of an older one is missed.
- A datagram gets no reply if it's too long, doesn't begin with `TALLY `, `JOIN ` or `LEAVE `, or is
  shorter than its reply would be. A query of over 256 bytes, or five idle minutes, closes the
  connection.
