# Reviews

## 2027-01-07, second review, of 0fefe5e
One new bug, in `run`. The code is the same as in the review below, so that one's bug is still open.

### Bug: an idle `run` sleeps through a phone's listening moment, and calls are lost or never paged
It needs no load, signal or slow reader, only a long quiet wait. Both cases use the default timing
and one tower `a` of capacity 1.

**Input 1.** Phones `ann` and `bob` are at `a`, each with cycle 1400 and offset 50. Start `run`,
write `voice ann` and `voice bob`, and answer each page as it comes.

**The right answer** is `1450 page bob a`, as `replay` prints. Ann took the slot at 50. At 1450 Bob
is listening, the tower is empty, and his patience lasts until 1550. README.md says that a page then
waits only if its tower is full.

**What it did,** in 20 runs of 20: it never paged Bob, and his call was lost.

    pager: fell behind, and went on from moment 1450 to 1451
    1550 give_up bob overload priority=voice arrivals=1 moments=1550

**Input 2.** Only `ann` is there, with cycle 4096 (41 seconds) and offset 4000. Write `voice ann`,
and nothing more.

**The right answer** is pages at 4000, 8096 and 12192, and `no_answer` at 12212, as `replay` prints.

**What it did,** in 8 runs of five minutes: it missed 54 of her 56 listening moments, each by a few
moments, and said that it fell behind. Six runs never paged her. No search had ended by then, so the
three runs whose input was closed hadn't exited.

NOTES.md lets `run` skip moments when it's held up, and README.md warns of heavy load, but here it
had nothing else to do. With `answer bob a` written once a second for a second phone, Ann's lines
were right in 2 runs of 2. The longer the quiet wait, the more it misses. These are for one call,
on Linux:

| `moment_ms` | Cycle | Listening moments missed |
|-|-|-|
| 10 | 512 | 0 of 6 |
| 10 | 1024 | 1 of 13 |
| 10 | 2048 | 37 of 41 |
| 10 | 4096 | 54 of 56 |
| 10, under `nice` | 512 | 65 of 71 |
| 1 | 5120 | 115 of 116 |

### For the owner to decide
These are new, and follow a ticket, README.md or NOTES.md, but could hurt a user. Each was tried.
1. **A page that comes out late may leave no time to answer it.** With 10,000 calls, the reader
   paused for 1.3 s before the area's pages. The last phone's `no_answer` came 5 or 6 ms after its
   page, though the timeout is 200 ms. Taking 200 towers out under 200,000 searches held `run` up
   for 27 to 36 moments, which is also more than the timeout.
2. **A call can end in `overload` after losing one slot,** if the cycle is longer than the patience.
   In the town, attach `x` and `y` at `mill 128 0`, and call both at 0. `y` is never paged, and
   gives up at 120, though the network has been idle since `x` answered at 1.
3. **Data that joins after the last page gets none, and the phone then rests.** In the town with a
   rest, `0 background ann`, `40 data ann` ends in `no_answer` at 41, and `42 data ann` is refused.
4. **Steady calls keep the first caller waiting.** In the town, a call for Ann every 4 moments until
   6000 made 373 repeats, and the one `give_up` came at 6009.
5. **Input that's cut short can call the wrong phone.** A last line needs no newline, so `voice p12`
   cut to `voice p1` starts a search for `p1`, with no warning.
6. **A detached phone is never forgotten.** Two million new names, each attached, called and
   detached, took `replay` to 429 MB.

### What was tried, and was right
- `simulate` on 1,500 random networks: the same seed gave the same lines, and the summary matched
  them. On the 731 whose arrivals could be told from those lines, `replay` printed the same.
- Fourteen odd sets of options for `simulate`, an empty network, and repeated, null or misspelled
  keys in its file.
- `run` on a terminal, a FIFO, one socket for both input and output, non-blocking pipes, input that
  comes a byte at a time, a closed output, and a closed or full standard error. Its network came
  through a link or a pipe, or was overwritten while it ran.
- `run` with 20,000 and 200,000 calls at once, each answered at its first page. All were found, and
  it never fell behind.
- `replay` with 200,000 calls at one tower (1.2 s), three million calls for one phone (0.5 s), and
  all 2,500 towers going out and coming back under 200,000 searches (18 s).

README.md's figures on late pages still haven't been measured again.

## 2027-01-07, of 6bc90d3
One bug, in `run`. None was found in `replay`, `simulate` or `check`.

### Bug: after a hold-up, `run` times out phones whose answers are waiting in its input
**Input.** Use the default timing, one tower `a` of capacity 3000, and phones `p0` to `p2999` at
`a`, each with cycle 1 and offset 0. Any `rest` will do; this had 60000.
1. Start `run` on pipes, and write `voice p0` to `voice p2999`.
2. Read until the 9,000th `page` line, which is the last of the area's attempts.
3. Send SIGSTOP, and write `answer p0 a` to `answer p2999 a`. They're all in the pipe about 11 ms
   after that page, and the timeout is 200 ms.
4. Send SIGCONT half a second later.

**The right answer** is 3,000 `found` lines, as it prints with no hold-up, or with the same hold-up
and 1,024 phones. Every phone answered in time. NOTES.md says that events count before timeouts, and
test/live.py that "an answer that came meanwhile is read before the attempt can time out".

**What it did,** in 3 runs of 3: it printed 1,024 `found`, then `give_up PHONE no_answer
priority=voice` for the other 1,976, and then `seen` for each of those. So 1,976 calls to phones
that had answered were lost. Standard error says only that it fell behind, and the exit code is 0.
With 1,025 phones, one call is lost.

The same fault shows in other ways:
- Hold it up after the 3,000th page instead. It widens 1,976 searches and pages those phones again,
  half a second after they answered. SPEC.md says that answers cancel the remaining pages.
- It needs no signal. With 20 ms moments, stop reading the output just after a call's area page, and
  write 3,000 arrivals for other phones, which fills the output's pipe. 0.1 s later write 4,200 more
  events and then the answer, and read again after 0.6 s. The call ended in `no_answer` in 6 runs of
  6. With 4,000 events before the answer, it was found in all 6.
- Bad lines make it happen sooner. After SIGSTOP, an answer behind 100 events and 100 bad lines was
  too late in 3 runs of 6.

### For the owner to decide
These follow a ticket, README.md or NOTES.md, but could hurt a user. Each was tried. "The town" is
examples/town.json, with `"rest": 1000` where a rest matters.
1. **A call for a resting phone is paged,** though the ticket says that an arrival costs no pages.
   This is the open question in NOTES.md. In the town, `0 data ann`, `50 voice ann` spends six pages
   on the call. It also starts a new rest, so `1080 data ann` is refused although the first rest
   ended at 1041.
2. **An outage can put a healthy phone to rest.** In the town, replay `0 capacity mill 0`, `0 data
   ann`, `50 capacity mill 1`, `1000 data ann`. Ann's own tower never paged her, and it has been
   back for 950 moments, but her data ends in `no_answer` with no page.
3. **A call can end in `overload` at an idle, working tower.** In the town, set mill, bridge and
   market to 0 at moment 0, and add `0 voice ann`, `133 capacity mill 1`. The call gives up at 140
   with no page, since its patience ran during the outage and Ann next listens at 148.
4. **If nobody reads standard error, `run` stops altogether.** After 1,154 bad lines had filled that
   pipe, it printed no page or timeout for an open call in the 25 seconds that it was given. SIGTERM
   then takes 5 seconds, and the answer and the call that were still in its input get no report.
5. **One mistyped moment in a replay skips the good lines after it,** until they catch up. Each is
   reported, and the exit code is 1.
6. **A huge patience makes a replay slow during an outage.** With every tower of the town at 0 and
   a voice patience of 10^9, one call took 7 seconds and six took 36.

### What was tried, and was right
- `replay` against a new model written from the tickets and NOTES.md, on 6,000 random networks with
  150 events each: rests, outages, repeats, attaches and ties. Every line was the same.
- Thirteen odd values of `rest`, a network file cut short, a byte order mark, CRLF, tabs, odd and
  unprintable names, bad UTF-8, a 200 MB line, the largest moment, cycle, capacity and `moment_ms`,
  and `replay` piped into itself.
- `run` with SIGINT, SIGTERM and SIGHUP amid a flood of calls (each `start` had its end), half a
  line at a signal, `nohup`, a closed input, a full disk, and moments of 1 ms.
- 2,500 towers and a million phones, in areas of 100 towers and in one area. `replay` and `simulate`
  took at most 6.1 seconds and 262 MB. `simulate` for 10^9 moments took 34 seconds.

README.md's figures on late pages, and its times for each event, weren't measured again.
