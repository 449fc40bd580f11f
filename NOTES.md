# Notes

## Open questions
SPEC.md is a short brief. These are the answers chosen for now, for the owner to confirm.

- **When are reports complete?** A service can't know that no straggler is still on its way, so it
  never declares a minute finished. It sends running totals, with the time of the last message that
  it counted. Reports are complete when every sender concerned has one that was taken a set time
  (the *patience*) after the minute ended and after the last message that any of them counted.
- **When does a delay become a loss?** After the patience. If the message turns up later still, the
  next tallies withdraw the loss, so a verdict isn't final.
- **Is one sum enough to name a message?** No: two losses and a duplicate look like one loss, with a
  made-up identifier. So every count has a second sum, of the identifiers' hashes. Drops and copies
  carry both sums too, or nothing could be balanced across a filter or a group delivery.
- **What shape is the pipeline?** One chain of stages, each with any number of senders.
- **Who may send and read?** Anyone who can reach the ports. The brief has no accounts.

## Rules that must always hold
1. A missing tally is never reported as lost messages.
2. Equal counts with different identifier sums never pass as balanced.
3. A loss is charged only to the first stage where it appears.
4. Resent tallies change nothing, whenever they arrive.
5. Deliberate drops, group copies and messages that are still queued are never called lost or
   doubled, and every other difference is reported once the reports are complete.
6. A message is named only if it alone explains the whole difference.
7. A tally that was acknowledged survives a crash.
