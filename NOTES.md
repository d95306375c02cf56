# Notes

## Open questions about the spec
None.

## Rules that must always hold
1. A phone is paged only at its latest listening moments.
2. No tower carries more pages in a moment than its latest capacity.
3. Several arrivals for one phone share one search, at the highest of their priorities.
4. A search goes from the last tower to the neighbors to the area, and widens only after the
   narrower attempt has timed out.
5. Once a phone has answered, none of that search's remaining pages is sent.
6. Under overload, a voice call gets a slot before data does, and background data gives up first.
   That means that it stops asking for room first, even if its end is printed later.
7. No arrival is forgotten: every search ends once its arrivals and the changes to towers stop, and
   its end is reported once.
8. A call ends in `no_answer` only if every tower of its search's widest attempt that's working then
   has paged the phone since the call came.
9. However towers come and go, none that's out of service keeps a search from a working one.
10. A detached phone is never paged, and each arrival for it is reported as ended in the moment that
    it comes.
11. A phone rests only after its own last tower has paged it and got no answer, and for `rest`
    moments at most.
12. A phone that has answered or attached since then isn't resting.
13. A rest never ends a call.
14. Unless it's held up or overloaded, `run` misses no moment that has a page or a timeout, however
    long it has waited. Waiting takes almost no processor time.
15. A phone whose answer reached `run` in time is found before its attempt can time out. An answer
    has reached `run` once it's in the input's pipe, whatever is ahead of it. README.md gives the
    limits for other input.
16. No flood of input stops `run`'s pages or timeouts.
17. No warning holds up `run`'s events, pages or timeouts, or delays its exit by more than 5
    seconds. Those that standard error has no room for may be dropped, and once there's room one
    line says how many.

## Other rules
- Within a moment, events count first, then timeouts, then pages. So an answer at the very moment of
  a timeout is in time.
- There are three priorities: `background`, `data` and `voice`, lowest first.
- A wider attempt pages the narrower one's towers again, since the phone may have missed a page or
  moved. So a tower with no neighbors is simply tried twice.
- A call is late if it joins after the first page of the area's attempt, up to the very moment of
  the timeout. One in the same moment as that page comes before it.
- A repeat is a new attempt of the same search. It has fresh patience, and may page in the moment
  that it begins. Several late calls share one, and a call that's late for the repeat earns another.
- Only voice earns a repeat. Narrower attempts just widen, and one that ends in `overload` isn't
  repeated.
- The neighbors and the area of a tower that's out of service still count for a phone last heard
  there.
- A first or second attempt that has no working tower, and has sent no page, times out
  `answer_timeout` moments after it began or lost its last tower, whatever joins meanwhile.
- If the area's attempt has none, and has sent no page, it's turned away whenever the phone listens,
  and ends in `overload` by the usual rules of patience. A replay passes over that wait at once.
- When a tower goes out of service, every open attempt drops its unsent page there. One that has
  sent all its others then times out as usual, or at once if that time has passed, even if its
  patience had run out.
- When a tower comes into service, an open attempt for the area, or a repeat, that reaches it and
  hasn't paged there gains a page for it, after its other unsent pages. A first or second attempt
  gains nothing, even if it has just dropped that tower.
- A change to a tower never starts or renews patience. So if an attempt's patience runs out before
  the phone next listens, a page that it has gained is never sent, and it ends in `overload`.
- Among searches of one priority, the one that started first gets the slot.
- A page that finds its tower full is tried again at the phone's next listening moment. The attempt
  doesn't time out meanwhile, so a search that's stuck gives up without widening, which would add to
  the overload.
- Patience is time, and not a count of tries. So a phone whose cycle is longer than the patience
  gets one try in each attempt, even for a call.
- A search that's out of patience sends nothing more, but waits out the pages that it has sent.
- A voice call, or an arrival that raises the priority, renews its search's patience, which starts
  again when the search is next turned away. Other arrivals don't.
- Steady calls may keep a search open, and the earliest caller hears nothing meanwhile.
- An answer is believed from any tower, paged or not, in service or not, and the phone's next
  search starts there. It puts a detached phone back on, with the listening moments that it had.
- An `attach` ends an open search as `found`, and may name a tower that's out of service.
- Nothing is kept for a detached phone: an arrival that it missed isn't tried again when it's back.
- A call for a resting phone starts a search even if no tower in reach works just then, since one
  may come back in time. Any arrival joins that search while it's open (rule 3).
- That search doesn't end the rest. It may begin a new one, as any search may, and otherwise the old
  one runs on.
- For a rest, a repeat is the search's last attempt, so the pages before it don't count.
- A rest counts from the moment of the `give_up` line, even if `run` missed that of the timeout.
- Nothing is kept of an arrival that a rest ends, and it neither begins nor lengthens a rest.
- A change to a tower neither begins nor ends a rest.
- An arrival for a detached phone ends as `detached`, resting or not.
- Answers, rests, `attach`, `detach` and `capacity` are forgotten when the program ends, and it
  doesn't wait for a rest to be over. Areas and neighbors never change.
- Neighbors are one-way, as listed, and may be in another area. The area's attempt includes them.
- A bad line of input is reported on standard error and skipped. In a replay, so is one whose moment
  is before an earlier event's. A skipped line changes nothing, so a skipped `attach` adds no phone.
- In `run`, moment 0 begins once the network is loaded. An event counts in the present moment, or in
  the next if the present one has already been run.
- If `run` is held up, as by a slow reader of its output, it says so on standard error and skips the
  moments that it missed. Their pages wait for the next listening moment, and timers keep running. A
  search whose phone listens only in missed moments stays open for as long as that lasts.
- In `run`, a timeout waits until all the input that was waiting has been handled. So an answer that
  came too late during a hold-up still finds its phone.
- Pages wait for that input too, if it's at most 4 KiB for each millisecond of a moment, or if `run`
  has just been held up. Otherwise they go ahead, so in a flood a phone whose answer is still
  waiting may get more of its open attempt's pages.
- While nobody reads its output, `run` takes in 256 KiB more of its input, and then stops reading.
- `run` always prints a moment that it has begun, even if that moment is over by then.
- At SIGINT, SIGTERM or SIGHUP, `run` reports each open search as `stopped`, allows 5 seconds for
  that to be read, and ends by the signal. Whole lines that it had read are handled first, but
  input that it hadn't yet read gets no report.
- `run` waits 2 seconds at most for room for its last warnings. That includes the reason why reading
  or printing failed. `replay` waits for standard error, and drops nothing.
- If reading the events fails, `run` and `replay` report each open search as `stopped`.
- In `simulate`, 20% of arrivals are voice, 30% data and 50% background. When a search starts, the
  phone is at its last tower 75% of the time, at a neighbor 17%, anywhere in the area 6%, and off 2%.
  No phone attaches or detaches there, and no tower changes. Its summary counts each arrival that a
  rest ends as one search with `no_answer`.
- A line of input may be of any length, and is held in memory until it ends.
- To rule out overflow, a timing or a cycle is at most 10^9, and an event's moment at most 10^15.
