# Where the Messages Went Missing

This server tells a messaging team where its pipeline delays, loses or duplicates messages, without
tracing each one.

A message passes through a chain of services, which are the pipeline's *stages*. Each running
instance of a service is a *sender*. For each minute in which messages were created, a sender sends
the server a small *tally* over UDP, which says how many of them it has received, dropped, copied,
queued and passed on. Once all the tallies are in, the server compares each stage with the one
before it. The team asks for its findings over TCP, and gets lines like this one:

    2027-01-09T12:30Z push arriving lost 1 id=102

That says that of the messages that were created at 12:30, the one whose identifier is 102 never
arrived at the stage `push`.

After the example below, this page covers [sending tallies](#sending-tallies), [deploys](#deploys),
[reading the findings](#reading), [the limits](#limits), [what's proved](#whats-proved) and
[what's only tested](#whats-only-tested).

## Try it
The server reads a file that lists the stages in order, each with the senders that must report for
it. A `#` starts a comment. A stage may list nobody, as in `push:`, if its senders
[join and leave](#deploys). These commands build the server, write such a file and start it:

    stet build
    printf 'gateway: g1\nfanout: f1\npush: p1 p2\n' > tmp/chat.txt
    tmp/main --pipeline tmp/chat.txt --tallies 127.0.0.1:8125 --queries 127.0.0.1:8126

It's ready when it prints `listening on 127.0.0.1:8126`. A first start also logs three warnings,
and none of them means that anything has gone wrong:

- `app: WARNING: the data folder has no store` says that the server is starting with no tallies. If
  you set the environment variable `DATA_THERE=1` for later starts, it will refuse to start without
  its data, as when the path is mistyped or a disk isn't mounted.
- `journal: state wasn't in data` says that it has created a new, empty store in that folder.
- `backup: the server doesn't know of any backup` comes at every start. Set `BACKUP_SENT=none` if the
  tallies need no backup, or see `stet doc BACKUPS` if they do.

Now run this in Python, in another terminal. It plays the services, and asks about one minute before
and after the last tally has come.

```python
import socket, time

def mix(x):  # SplitMix64
    x = (x + 0x9E3779B97F4A7C15) % 2**64
    x = (x ^ x >> 30) * 0xBF58476D1CE4E5B9 % 2**64
    x = (x ^ x >> 27) * 0x94D049BB133111EB % 2**64
    return x ^ x >> 31

def counter(ids): return f"{len(ids)}:{sum(ids)}:{sum(map(mix, ids))}"
def stamp(seconds): return time.strftime("%Y-%m-%dT%H:%M:%SZ", time.gmtime(seconds))

start = time.time() // 60 * 60 - 300
minute = stamp(start)[:16] + "Z"

def tally(who, received, sent, copied=(), dropped=(), last=59):
    udp = socket.socket(type=socket.SOCK_DGRAM)
    udp.sendto(f"TALLY {who} {minute} since={stamp(0)} last={stamp(start + last)}"
               f" at={stamp(start + 290)} in={counter(received)} copied={counter(copied)}"
               f" dropped={counter(dropped)} held=0:0:0 out={counter(sent)}".encode(),
               ("127.0.0.1", 8125))
    assert udp.recv(1200).startswith(b"OK ")

def ask(query):
    with socket.create_connection(("127.0.0.1", 8126)) as tcp:
        tcp.sendall(f"{query}\n".encode())
        for line in tcp.makefile():
            print(line, end="")
            if line.startswith(("END", "ERR")): break

tally("gateway g1", [101, 102, 103], [102, 103], dropped=[101])         # 101 is spam
tally("fanout f1", [102, 103], [102, 103, 103, 103], copied=[103, 103])  # 103 is for a group
tally("push p1", [103, 103], [103, 103])
ask(f"PROBLEMS {minute} {minute}")
tally("push p2", [103], [103], last=105)
ask(f"PROBLEMS {minute} {minute}")
```

Your minute will differ. At first the server is waiting for p2, which may have the missing messages.
Once p2 has reported, it names the one that was lost, and says that push was slow:

    2027-01-09T12:30Z * waiting push/p2=missing
    END
    2027-01-09T12:30Z push arriving lost 1 id=102
    2027-01-09T12:30Z push delayed 45s
    END

`MINUTE` shows all that's known about one minute, and `SUMMARY` adds up each stage over a range of
minutes. Add these lines to the same program:

```python
ask(f"MINUTE {minute}")
ask(f"SUMMARY {minute} {minute}")
```

    gateway counted tallies=1/1 in=3 copied=0 dropped=1 held=0 out=2
    gateway inside balanced
    fanout counted tallies=1/1 in=2 copied=2 dropped=0 held=0 out=4
    fanout arriving balanced
    fanout inside balanced
    push counted tallies=2/2 in=3 copied=0 dropped=0 held=0 out=3
    push arriving lost 1 id=102
    push inside balanced
    push delayed 45s
    END
    gateway in=3 lost=0 doubled=0 minutes=1 waiting=0 mismatched=0 late=0 worst_delay=0s
    fanout in=2 lost=0 doubled=0 minutes=1 waiting=0 mismatched=0 late=0 worst_delay=0s
    push in=3 lost=1 doubled=0 minutes=1 waiting=0 mismatched=0 late=1 worst_delay=45s
    END

`tallies=2/2` says that the server believes two tallies, of the two that it expects.

## Options
`--pipeline`, `--tallies` and `--queries` are required, as above. The others have defaults.

| Option | Default | Meaning |
|-|-|-|
| `--patience` | `2m` | How long a message may be unaccounted for before it's lost. Keep it well above the time between two stages, plus any difference between their clocks. |
| `--slow` | `10s` | How long a stage may trail the one before it without being late. |
| `--silence` | none | How long a joined sender may send nothing before healthy minutes [stop waiting for it](#silent-senders). |
| `--keep` | `24h` | How long a minute's tallies are kept. |
| `--data` | `data` | The folder that they're saved in. |

Findings are worked out at each query, so a new `--patience`, `--slow` or `--silence` applies to the
past too.

## Sending tallies
A tally is one datagram of up to 1,200 bytes, with all of these fields, in this order:

    TALLY stage sender minute since=T last=T at=T in=C copied=C dropped=C held=C out=C

| Field | Meaning |
|-|-|
| `minute` | When the messages were *created*, as in `2027-01-09T12:30Z`. Each `T` is an RFC 3339 time. |
| `since` | When the sender last lost its counts, as by a restart. Use 1970 if it never has. |
| `last` | When one of this minute's counters last changed, or `since` if none has. |
| `at` | When all the counters were read. Different tallies need different times. |
| `in`, `out` | The messages received and passed on so far. |
| `copied`, `dropped` | The extra copies made and the messages dropped on purpose so far. A message for a group of three is two copies. |
| `held` | The messages that are in the sender's queues now. |

Each `C` is `count:ids:hashes`, in decimal: how many messages, the sum of their unsigned 64-bit
identifiers, and the sum of `mix` (above) of each. A copy keeps its message's identifier. The sums
are exact, so keep them in 128 bits. Without the hashes, two losses and a duplicate would look like
the loss of one message that never existed.

Send a fresh tally regularly for every recent minute, **even if it's empty or unchanged**: say every
30 seconds, for an hour. That's how the server learns that nothing more has come. Once you've
forgotten a minute, don't count its stragglers.

Read [what senders have to get right](#what-senders-have-to-get-right) before you write one.

The reply is `OK` once the tally is on disk, or `ERR` and a reason. Either is followed by the stage,
sender, minute and `at`, unless the tally was malformed. It's always safe to resend. A tally that
came before its time is judged afresh once its time has come. So a `future` one can then be accepted,
and a `partial` one from before its minute began can then make its sender awaited, or mark its stage.

| Reason | Meaning |
|-|-|
| `malformed` | A field is missing or impossible. |
| `unknown_stage` | The pipeline had no such stage in that minute. Nothing waits for it, so that sender's traffic can look lost or doubled. |
| `partial` | `since` is after the start of the minute, and after the sender's JOIN if it has one, so the counts may be short. |
| `future`, `expired` | A time is over 10 seconds ahead of the server's, or the minute is no longer kept. |
| `disputed` | Two of this sender's tallies contradict each other, as when a count goes down. None is believed for that minute. |
| `full` | The sender isn't listed, joined, counted or awaited, and the minute already has 2,000. |
| `down` | It may not have been saved. Send it again. |

### Senders that aren't listed
An unlisted sender is *counted* in each minute for which a tally of its own is accepted.

If its tally is refused as `partial` or `future`, but any of the five counts is above zero, it's
*awaited* for that minute, just like a listed sender with no tally, until one is accepted. That's on
disk before the reply is sent, and the refused counts are never added in. The minute has to have
begun and still be kept, and its pipeline has to have that stage. Awaited senders count toward the
minute's 2,000. A refused tally changes nothing if it's empty, or if the minute already has that
sender.

Once a minute has its 2,000, a stage is *marked* if one of its tallies has a count above zero, and
is refused as `full` or would otherwise have made its sender awaited. A marked stage has one more
awaited sender, however many were turned away. It's written `push/*=full`, comes after the stage's
other senders, and doesn't count toward the 2,000. The mark is on disk before the reply is sent, and
lasts until the minute expires, so the checks that need that stage never get a verdict.

### Changing the pipeline
Edit the file and restart. The edit applies to messages that are created from the next minute on.
A start that exits without listening on both ports changes no minute's pipeline.

If the clock is put back while the server runs, then within a minute the file that it read at startup
applies just as if it had been started at that moment. Neither a failed start nor a move of the clock
changes the pipeline of a minute that has a sender counted or awaited.

## Deploys
A listed sender that restarts leaves its unfinished minutes waiting for good. To avoid that, have
each process take a new name when it starts, and announce it on the tallies' port:

    JOIN stage sender at=T
    LEAVE stage sender at=T

1. Send JOIN until it's acknowledged, and only then take traffic and send tallies.
2. Report on every recent minute as usual, including those from before the JOIN, with the JOIN's time
   as `since`. Add nothing to that for your clock.
3. Once you've stopped work, send LEAVE, and send no new tally until it's acknowledged. Then send a
   last tally for each recent minute, with an `at` that's no earlier than the LEAVE. It gives the
   counters as they stood at the LEAVE's time, so a queue that's taken over later is still `held` in
   it. Resend each of these until it's acknowledged.

Anyone may send LEAVE for a process that has crashed.

To try it, stop the server above, and start this one:

    printf 'gateway: g1\npush:\n' > tmp/deploy.txt
    tmp/main --pipeline tmp/deploy.txt --data tmp/deploy --tallies 127.0.0.1:8125 --queries 127.0.0.1:8126

Then run this, after the first example's lines up to the end of `ask`. In it, `old` hands over to
`new`, and message 102 reaches neither.

```python
def send(datagram):
    udp = socket.socket(type=socket.SOCK_DGRAM)
    udp.sendto(datagram.encode(), ("127.0.0.1", 8125))
    assert udp.recv(1200).startswith(b"OK ")

def report(who, ids, since, last, at):
    send(f"TALLY {who} {minute} since={stamp(start + since)} last={stamp(start + last)}"
         f" at={stamp(start + at)} in={counter(ids)} copied=0:0:0 dropped=0:0:0 held=0:0:0"
         f" out={counter(ids)}")

send(f"JOIN push old at={stamp(start - 600)}")
send(f"JOIN push new at={stamp(start + 20)}")
send(f"LEAVE push old at={stamp(start + 25)}")
report("gateway g1", [101, 102, 103], since=-600, last=30, at=290)
report("push new", [103], since=20, last=30, at=290)
ask(f"PROBLEMS {minute} {minute}")
report("push old", [101], since=-600, last=10, at=25)
ask(f"PROBLEMS {minute} {minute}")
```

    2027-01-09T12:30Z * waiting push/old=missing
    END
    2027-01-09T12:30Z push arriving lost 1 id=102
    END

The reply is `OK` once it's on disk, or `ERR` and a reason. Either is followed by the verb, stage and
sender, unless it was malformed. A repeat of one that's remembered gets `OK`. Otherwise the first
reason that applies is given, and a refusal changes nothing.

| Reason | Meaning |
|-|-|
| `malformed`, `future`, `expired` | As for tallies, going by `T`. |
| `unknown_stage` | A JOIN for a stage that the current pipeline file lacks. |
| `unknown_sender` | A LEAVE for a sender that hasn't joined. |
| `conflict` | A JOIN for a name that, in this stage, the file lists, has already joined, or is counted or awaited in a kept minute. A LEAVE for one that has left, or from before its JOIN. |
| `full` | A JOIN while 10,000 joined senders are remembered. Each is forgotten once its LEAVE's minute expires. |
| `down` | It may not have been saved. Send it again. |

A name may join even if an earlier pipeline listed it. A joined sender is treated as unlisted, with
these differences. None applies in a minute whose pipeline lists it.
1. Its tally isn't `partial` if `since` is no later than its JOIN. One that was sent before it joined
   is judged afresh when it's resent, unless it [used up the name](#what-senders-have-to-get-right).
2. It's never turned away at the 2,000.
3. In a minute where it's neither counted nor awaited, it stands as an empty tally taken at its JOIN,
   unless the minute began after its LEAVE. A check for which that's too early waits for it as
   `missing`, unless that check is [settled](#silent-senders). Only while one waits for it does
   `tallies=` include it. It isn't a believed tally.
4. An empty tally's `last` doesn't count as a message's time if it's no later than the sender's JOIN.
   A later one counts like any other, since it may be when the sender handed over its queue.
5. Its tally is *final* if `last` is no later than its LEAVE, and `at` no earlier. A final tally is
   judged as if taken at the moment of the query, with nothing held. If it did hold messages, its
   `last` is taken to be its LEAVE. They're lost inside the stage, unless another of its senders
   counts them as `held`, `dropped` or `out`. That one doesn't count them as `in` again.

### Silent senders
With `--silence 5m`, a process that has crashed stops holding up healthy minutes five minutes after
the last one that it reported on. Without the option, nobody is silent. A joined sender is *silent*
in a minute if all of these are true, whether or not it has left since:
- Its JOIN is at least `--silence` before the minute began.
- It's neither counted nor awaited in that minute, nor in any kept minute that began at most
  `--silence` before it.
- That minute's pipeline doesn't list it.

A check that's waiting only for silent senders is *settled* as `balanced` if the other senders'
tallies balance, and can then show `delayed`. **If they don't balance, it goes on waiting,** since
the silent sender may have handled the difference. It gets its verdict once that sender reports, or
has a LEAVE from before the minute. A check that's also waiting for anyone else, or for a stage with
no believed tally, reads as it would without the option. `tallies=` includes a silent sender only
while a check is waiting for it.

A silent sender is still remembered, and its tallies and its LEAVE are taken as usual.

## Reading
A query is one line. The answer is some lines and then `END`, or else `ERR syntax`, `ERR expired`,
`ERR future` or `ERR unknown`, which also closes the connection.

| Query | Answer |
|-|-|
| `MINUTE minute` | Each stage's counts so far, and all of its findings. |
| `PROBLEMS [first last]` | The findings that aren't `balanced`, with one line a minute for whoever is awaited. The default is the last 60 whole minutes. |
| `SUMMARY [first last]` | For each stage, the messages received, lost and doubled, how many minutes were waiting, mismatched or late, and the worst delay. |

Each stage has two checks. `arriving` compares its `in` with the `out` of the stage before it.
`inside` compares `in + copied` with `out + dropped + held`. A check's reports are *complete* when
each of its senders has a tally from at least the patience after the minute ended, and after the
last message that any of them counted. A stage with no believed tally in a minute isn't `behind`,
hasn't gone quiet, and makes each check that needs it wait. No finding is final: if a lost message
turns up after all, the next tallies withdraw the loss.

| Finding | Meaning |
|-|-|
| `waiting push/p2=missing` | The reports aren't complete, and the check isn't [settled](#silent-senders). That sender's is `missing`, `disputed`, or `stale`, which means taken too early. `push/*=full` stands for those that a full minute turned away, and `push/*=missing` for a stage with no believed tally, if the check names none of its senders. After ten senders, `+N` counts the rest. |
| `balanced` | The counts and both sums agree. |
| `lost N`, `doubled N` | There are N too few, or too many. `id=…` follows if they're all one message. |
| `mismatched` | The counts agree, but not the sums: some messages were lost, and as many doubled. |
| `behind N` | At least N messages are late in arriving, and it's too early to call them lost. |
| `holding N` | N messages are late in leaving the stage's queues. |
| `delayed 45s` | The stage finished with the minute that long after the stage before it did. The first stage is timed from the end of the minute. |

A sender's `held` counts toward `holding` once its tally is from at least `--slow` after the minute
ended, and after the last message that the stage before has reported. Past the first stage, one of
these has to be true as well:
- **Its queue has stood still:** the tally's `at` is at least `--slow` after its own `last`. So a
  stuck queue shows even while tallies upstream are missing, but one that's still moving doesn't.
- **The stage before has gone quiet:** each of its senders has a believed tally from at least
  `--slow` after the minute ended, and after the last message that any of them counted. A JOIN may
  stand in for one, so long as the stage has some believed tally.

## Limits
### Access and saved data
- **There's no sign-in,** so listen only on a network that you trust. Anyone who can reach the ports
  can read the findings, or erase one for good with a contradictory tally.
- **A data file that's cut short loses acknowledged tallies.** The server takes it for an interrupted
  write, and starts with what's left. The only sign is a line in the log.

### Size and speed
- A pipeline is one chain of at most 32 stages, which list at most 1,000 senders in all. A name has 1
  to 64 letters, digits, `-`, `_` or `.`. A count is at most 10^12.
- Once a minute has 2,000 senders, it takes only those that are listed or have joined. The server
  remembers at most 10,000 joined senders.
- With 1,000 senders, a day's tallies took about 220 MB of memory and 440 MB of disk, and a query over
  the whole day took a second. With 10,000 joined senders that were awaited in every minute, it took
  half a minute.
- `--silence` adds to that when a stage has many silent senders and many running ones. With 5,000 of
  each, it adds about a millisecond for each minute of `--silence`, in each minute that's asked about.
  Tallies wait meanwhile.

### What senders have to get right
- **Don't all report at once.** A burst of 600 tallies was all answered, but about half of a burst of
  6,000 went unanswered. Spread them out, and resend any that gets no reply.
- **Give each running process its own name.** Two that share one aren't always noticed, and then one's
  tally replaces the other's, whose messages look lost or doubled.
- **If your clock may be behind the one that dates the messages, add that much to `since`,** but not
  to `last`, and never round `since` down. Otherwise a restart in a minute's first seconds can seem to
  come before it, and the messages that were forgotten look lost or doubled.
- **Keep `last` up to date.** A tally isn't disputed just because its `last` is before the previous
  `at`, even if its counts have grown. A `last` that lags can show a false loss or `holding`.
- **Count a mailbox for offline recipients as `out`, and not as `held`.** A stage that keeps releasing
  a minute's messages keeps that minute `waiting`.
- **Wait for the JOIN's acknowledgment.** A tally with traffic that overtakes its JOIN uses up the
  name. It's refused as `partial` and makes its sender awaited, so the JOIN gets `conflict`, and the
  minute waits for good.
- **Wait for the LEAVE's acknowledgment too.** A new tally that's sent between stopping work and then
  can show a false duplicate. If it arrives first, a queue that has been taken over counts twice, and
  the tallies can't tell that from a real duplicate. It reads `doubled` and `holding` until the LEAVE
  comes.
- **Count no change from after the LEAVE.** A last tally that does isn't final. So if it leaves out a
  queue that was taken over later, its minute can wait for good, and hide a real fault.
- **Never date a LEAVE too early,** or round its time down. That can make an outdated tally final, or
  excuse the sender from a minute that it worked in. Either can show a false loss, and the LEAVE can't
  be corrected. For a crashed process, use a time that's surely after the crash, by its clock too.
- **If your clock may be behind the one that dates the messages, wait that long between stopping work
  and LEAVE.** Otherwise you may have handled messages of a minute that seems to begin after you left.

### Findings that can be false
- **An unlisted sender's traffic can look lost or doubled** in any minute for which it's neither
  counted nor awaited, and its stage isn't marked, even if it reported for other minutes. So have a
  sender join, or else list it a few minutes before it takes traffic, and keep it reporting until it's
  been taken off the list.
- **A message that takes another route than its minute's pipeline can look lost or doubled,** as when
  a new filter drops one from an earlier minute. So distrust the minutes around a change of stages.
- **An edit of the pipeline is held up for as long as the server's clock stays ahead.** The minutes
  that begin before the clock is put right keep the earlier pipeline.
- **A `partial` tally doesn't withdraw a loss.** A straggler that reaches a sender after it has lost
  its counts stays `lost`, if that sender's earlier tally had completed the check.
- **A queue that's handed on at the very time of a JOIN can show a false loss.** If a sender takes a
  queue over and hands it on at that time, its empty tally has the JOIN as `last`, just as an idle
  sender's does. So the next sender may not be waited for. The loss goes once that one has reported.
- **If a quiet stage starts sending again, the next one can show `holding`** until the first has
  reported again.

### Faults that can stay hidden
- **Counts are net, for each check and minute.** Two losses and a duplicate are `lost 1`, and a loss
  and a duplicate of the same message are `balanced`.
- **One straggler upstream can erase a later stage's delay, and a delay early in a minute may not
  show.** That's because `delayed` compares only the times at which two stages finished with the minute.
- **A sender that loses its counts leaves its unfinished minutes `waiting`** until they expire. To
  avoid that, it has to save its counts across restarts, or join under a new name at each start.
- **A joined sender's crash leaves its unfinished minutes `waiting`,** since no final tally comes. So
  does every later minute, until somebody sends its LEAVE, apart from the healthy ones in which it's
  silent. Until then it also keeps its place among the 10,000.
- **A queue that's lost in a crash can read `holding` for good,** and never `lost` or `waiting`. That
  happens if the sender's newest tally showed the queue, and was late enough to complete the check.
- **A real loss beside a silent sender reads `waiting`,** until that sender reports, or has a LEAVE
  from before the minute.
- **A settled check says nothing of a silent sender's own messages.** If that sender is still working,
  a fault that only its tally would show, such as a second delivery, stays hidden until the tally comes.
- **A leaver is forgotten when its LEAVE's minute expires.** If it also reported on a later minute,
  that tally stops being final, so the minute can go back to `waiting` just before it expires too.

## What's proved
Stet's compiler proves the statements below for every input, and `stet prove` checks them again. The
claims that state them are beside the code, and in src/balance_rules.stet and src/state_rules.stet.
They're about the tallies that the server has, so a wrong tally, or a sender that it doesn't know of,
can still get a healthy stage blamed. They trust Stet's store, and don't say that an answer comes, or
how soon.

**Taking tallies in,** once a datagram has been read:
- A tally is refused as `partial`, `future`, `expired`, `unknown_stage` or `full` exactly when that
  reason applies, and gets the first that does, in that order. Its counts are then never added in.
- Any other tally is accepted, and its sender's latest is the one that's kept, unless it contradicts
  the one that was kept. Then that sender is `disputed` for the minute, and stays so. Only these are
  contradictions: two different tallies have the same `at`, or in the later one, `last` or a running
  count or sum has gone down, or a running sum has changed without its count.
- A tally that was accepted changes nothing if it comes again, whatever has been recorded since.
- Once a tally with any count above zero has been recorded, accepted or not, its sender is listed,
  counted or awaited for that minute, or else the minute is full and its stage is marked. No later
  tally undoes that. This holds for a stage of the pipeline, in a minute that has begun and is kept.
- A tally marks its stage exactly when "Senders that aren't listed" says that it does.
- Apart from `disputed`, a refusal can only make its sender awaited, or mark its stage.
- A sender that's listed, joined, counted or awaited is never refused as `full`.
- The reply is `OK` exactly when the outcome is "accepted", and the store says that it's saved.
- Expiry removes only minutes that are no longer kept, and each of them all at once, with its
  marks. No tally brings one back, whatever happens to the clock or to `--keep`.

**Joining and leaving,** once a datagram has been read:
- A JOIN or LEAVE is refused exactly when a reason applies, and gets the first that does. To find
  whether a name is counted or awaited, the server asks a table of each sender's last minute. Tallies
  and expiry are proved to keep that table right, but filling it at startup is only tested.
- One that's accepted is remembered. A repeat or a refusal changes nothing. No JOIN, LEAVE or tally
  makes the server forget a sender, or moves its times.
- The reply is `OK` exactly when the outcome is "accepted", and the store says that it's saved.
- A sender is forgotten only once its LEAVE's minute has expired. Once expiry has removed the sender,
  or a JOIN has taken its name, that minute stays expired.

**Choosing what to balance:**
- A new pipeline applies from the minute that it's adopted for, or from after the last minute that
  has a sender counted or awaited, if that's later. Earlier minutes keep theirs, so a wrong clock
  can't change the pipeline of a saved tally.
- No pipeline has a stage twice, or a sender twice in a stage.
- A minute is judged on the stages of its own pipeline, in order.
- A stage's senders are exactly those that are listed, counted or awaited, or whose JOIN stands as a
  tally. A marked stage has one more, which comes last and has no tally.
- Each sender is added in once, with its own tally. A joined sender's is adjusted just as rules 4 and
  5 of "Deploys" say.
- A sender is silent exactly when "Silent senders" says so. Without `--silence`, none is.

**Verdicts,** which are `waiting`, `balanced`, `lost`, `doubled` and `mismatched`:
- A check is `waiting` exactly when its reports aren't complete and it isn't settled. So while the
  server knows of a sender whose tally is missing or disputed, silent or not, or a stage is marked or
  has no believed tally, no check that needs it reports a loss, a duplicate or a mismatch. The
  exception is a sender whose JOIN stands as a tally that's late enough for the check.
- A check is settled, as `balanced`, exactly when only silent senders keep it from being complete,
  each of its stages has a believed tally, and the counts and both sums agree. So a healthy minute
  doesn't wait for a silent sender, if another of its stage's senders has reported, and everyone
  else's reports are complete.
- A minute waits for each sender that joined less than the patience after its end, and hadn't left
  when it began. It waits at least for a believed tally that was taken once that patience had run
  out, or once the sender had left. If the sender is silent, a check may be `balanced` instead, but
  nothing else.
- The same goes for a patience that runs from the `last` of another of that stage's joined senders,
  as when that one handed over its queue. Its tally may be empty, so long as its `last` is after its
  JOIN.
- A complete check is `balanced` exactly when the counts and both sums agree, allowing for drops,
  copies and queues. Otherwise it gives the net difference in count, or `mismatched`.
- Up to any stage, the losses charged, less the duplicates, plus the differences at checks that are
  still waiting, equal what's missing from that stage's output. So a loss is charged where it first
  shows, and never again, even while an earlier check is waiting.
- A stage's verdicts depend on no reports but its own and those of the stage before it. If those show
  that it got all that it was sent, and accounted for it all, it's only ever `balanced` or `waiting`.
- A message is named exactly when copies of it match the difference in both sums. That doesn't rule
  out other messages with the same two sums, which would take a collision of 64-bit hashes.
- A verdict's text begins with `balanced`, `lost` or `doubled` exactly when that's what it is.
  Printing the count and the identifier after that word is only tested.

**Backlogs:** while the stage before may still be sending, `holding` is at most what's in the queues
that have stood still. That's proved when any of these is true of the stage before:
- It has no believed tally at all.
- One of its senders has none, and has no JOIN standing as one from at least `--slow` after the
  minute's end.
- One of its tallies was taken less than `--slow` after the minute's end, or after its own `last`.

## What's only tested
These are checked by tests, and not proved. `stet test --scripts` runs them all.

- **That complete reports tell the truth about the messages.** The proofs take each tally at its
  word. src/traffic.tests follows each message through a model pipeline, while tallies are lost,
  refused, repeated and reordered, senders restart, clocks are up to ten seconds off, and the
  pipeline changes. Its senders allow for their clocks in `since`, and its links are quicker than
  the patience. It leaves out the checks that need an unlisted sender that the server can't know of.
- **That a deploy hides no loss or duplicate, and invents none.** In the same model, each stage's two
  senders join, leave and hand over their queues at any time, and LEAVEs come late. Where one
  crashes, it's only checked that nothing is invented. Each last tally is taken at the time of the
  LEAVE. src/handovers.tests passes one stage's queue along up to five senders, whose last tallies may
  be taken much later, and whose datagrams come in any order that "Deploys" allows.
- **That a waiting check names the same senders with `--silence` as without,** in those deploys.
- **`behind`, `delayed` and the rest of `holding`,** against the same model, or by examples where
  senders have joined.
- **What comes before and after the proved parts:** reading datagrams, queries and options, the
  hash, passing on the clock, `--keep` and `--silence`, running expiry, refusing queries about expired
  minutes, naming who is awaited, `tallies=`, summaries, and each answer's lines.
- **When a pipeline is adopted, and for which minute.** src/starts.tests compares the real `main` with
  a model, through starts that succeed or fail, and moves of the clock.
- **That a JOIN, a LEAVE or a step of expiry takes little work,** however much is stored.
  src/state.tests counts their steps, and test/joins.stet times JOINs on the built server.
- **That acknowledged tallies, JOINs and LEAVEs, awaited senders and marks survive crashes and disk
  faults,** in simulation. test/load.stet runs the built server at its limits, through a kill and a
  restart.

Overflow and indexes are checked at run time, where the compiler hasn't ruled them out. So are saved
pipelines, for repeated names, as they're loaded.
