# Notes

## Rules that must always hold
1. A phone is paged only at its latest listening moments.
2. No tower carries more pages in a moment than its latest capacity.
3. Several arrivals for one phone share one search, at the highest of their priorities.
4. A search goes from the last tower to the neighbors to the area, and widens only after the
   narrower attempt has timed out.
5. Once a phone has answered, none of that search's remaining pages is sent. In a flood, this counts
   from when `run` has handled the answer, as README.md says.
6. Under overload, a voice call gets a slot before data does, and background data gives up first.
   That means that it stops asking for room first, even if its end is printed later.
7. No arrival is forgotten: every search ends once its arrivals and the changes to towers stop, and
   its end is reported once.
8. A call ends in `no_answer` only if every tower of its search's widest attempt that's working then
   has paged the phone since the call came.
9. However towers come and go, none that's out of service keeps a search from a working one.
10. A detached phone is never paged, and each arrival for it is reported as ended in the moment that
    it comes.
11. A phone rests only after its own last tower has paged it and got no answer, and for `rest`
    moments at most.
12. A phone that has answered or attached since then isn't resting.
13. A rest never ends a call.
14. Unless it's held up or overloaded, `run` misses no moment that has a page or a timeout, however
    long it has waited. Waiting takes almost no processor time.
15. A phone whose answer reached `run` in time is found before its attempt can time out. An answer
    has reached `run` once it's in the input's pipe, whatever is ahead of it. README.md gives the
    limits for other input.
16. No flood of input stops `run`'s pages or timeouts.
17. No warning holds up `run`'s events, pages or timeouts, or delays its exit by more than 5
    seconds. Those that standard error has no room for may be dropped, and once there's room one
    line says how many.

## Other rules
These are the ones that neither SPEC.md nor README.md gives.

### Searches
- Within a moment, events count first, then timeouts, then pages. So an answer at the very moment of
  a timeout is in time, and so is a call that earns a repeat. A call in the moment of the area's
  first page comes before that page, and earns none.
- A repeat is a new attempt, with fresh patience, and may page in the moment that it begins. Several
  calls share one, and a call that's late for it earns another. So steady calls may keep a search
  open, and the earliest caller hears nothing meanwhile. An attempt that ends in `overload` isn't
  repeated.
- A page that finds its tower full is tried again at each listening moment, until patience runs out.
  The attempt doesn't time out meanwhile, so a search that's stuck gives up without widening.
  Patience is time, and not a count of tries, so a phone whose cycle is longer than the patience
  gets one try in each attempt, even for a call.
- An answer or an attach is believed from any tower, paged or not, in service or not. An answer puts
  a detached phone back on with the listening moments that it had. No arrival that a phone missed
  while it was detached or resting is tried again.

### Towers that come and go
- An attempt that drops its last unsent page times out from the pages that it has sent, at once if
  that time has passed, even if its patience had run out.
- If an attempt has no working tower and has sent no page, a first or second one keeps its timeout
  whatever joins, and the area's is turned away whenever the phone listens.
- If an attempt's patience runs out before the phone next listens, a page that it has gained is
  never sent, and it ends in `overload`.

### Rests
- A rest counts from the moment of the `give_up` line, even if `run` missed that of the timeout. If
  there was a repeat, that's the search's last attempt, so the pages before it earn no rest. The
  program doesn't wait for a rest to be over.
- A call for a resting phone starts a search even if no tower in reach is working. That search may
  begin a new rest, as any may, and otherwise the old one runs on.

### `run` and its input
- Moment 0 begins once the network is loaded. An event counts in the present moment, or in the next
  if the present one has already been run.
- When `run` skips moments, their pages wait for the next listening moment, and timers keep running.
  A search whose phone listens only in missed moments stays open for as long as that lasts.
- A timeout waits for all the input that was waiting, so even an answer that came too late during a
  hold-up finds its phone. Pages wait for that input only if it's at most 4 KiB for each millisecond
  of a moment, or if `run` has just been held up, though not for that reason twice running. While
  nobody reads its output, `run` takes in 256 KiB more of its input, and then stops reading.

### Ending
- At SIGINT, SIGTERM or SIGHUP, `run` reports each open search as `stopped`, allows 5 seconds for
  that to be read, and ends by the signal. Whole lines that it had read are handled first, but
  input that it hadn't yet read gets no report.
- If reading the events fails, `run` and `replay` report each open search as `stopped`.
- The reason why reading or printing failed is one of `run`'s warnings, and may be dropped like any
  other. `replay` waits for standard error, and drops nothing.

### The simulator, and limits
- In `simulate`, 20% of arrivals are voice, 30% data and 50% background. When a search starts, the
  phone is at its last tower 75% of the time, at a neighbor 17%, anywhere in the area 6%, and off 2%.
  Its summary counts each arrival that a rest ends as one search with `no_answer`.
- A line of input may be of any length, and is held in memory until it ends.
- To rule out overflow, a timing or a cycle is at most 10^9, and an event's moment at most 10^15.
