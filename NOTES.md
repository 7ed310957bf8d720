# Notes

## Open questions about the spec
There are none.

## Rules that must always hold
1. A break never runs over its seconds, and filler makes up exactly the rest.
2. Rivals never air side by side, even after a skip. Any two campaigns in the same category are rivals, even if one advertiser bought both, and filler doesn't part them.
3. A spot airs only to an audience that its campaign bought, and only if the whole break, counted from when it's booked, is within the campaign's dates.
4. A campaign never goes past its quota, and is never booked for an audience that has reached its cap, however many calls come at once, and even across a crash.
5. A campaign holds one showing for each open break that it's in, and no others.
6. Only a spot that played to its end counts as shown, and it counts once. It stays counted until its campaign is removed.
7. Any other spot, whether it was cut off, never began or was skipped, goes back to its campaign exactly once, even across a crash. It then uses up no cap.
8. Only a break's own player can change which spots it's to play, and a skip changes no other break.
9. A caller has a lineup by its deadline, even if that's only filler.
10. With up to 3,000 campaigns, 500 calls at once, breaks of up to 150 seconds and a deadline of 200 ms, every caller that has something to air gets spots, worth close to the best.
11. Whatever the server has accepted, it keeps serving, and starts again, within the same memory limit.

## Other rules that a user would notice

### Campaigns and caps
- The quota is also the promise: both the most showings and the number promised, spread evenly between the campaign's start and its end. Held spots count toward that promise, as if they'd been shown.
- New terms or a new cap don't change a break that's already open.
- A quota can't go below what's shown and held. To stop a campaign, move its end into the past.
- A spot counts toward a cap for the span that was in force at its booking. The booking's time is the one that `OPEN` shows, in whole milliseconds. A new number of showings applies at once to the spots that still count.
- Spots that were booked while their campaign had no cap never count. Nor do those from before an `UNCAP` or a `REMOVE`.
- If the clock is set back, spots count for that much longer, but those that have been forgotten don't count again.

### Calls and reports
- Players have no shares of their own. Requests are served in the order that they come, so one player that floods the server, never ends its breaks or names ever more audiences can leave the others with filler.
- A deadline runs from when the server reads the request, and doesn't include the network. A connection handles one request at a time, so breaks that are wanted at once each need their own.
- The server gives up a tenth of the deadline early, or 10 ms if that's less, to leave time to send filler.
- A search stops early if it knows that it has the best set, if other searches are waiting, or if the server is told to stop. If a chosen campaign has meanwhile run out or reached its cap, the call is planned again from what's left.
- In a rush, the time until the first deadline is shared among the calls that are waiting, and a planner that has been slow is skipped. A draft that lacks the time or memory fills part of the break greedily.
- Of several lineups with the same worth, a lone call gets the one that the search comes to first, unless that takes over about a millisecond. When other requests are waiting, it may get any of them.
- A caller that hangs up, or closes its sending side, while it waits for a lineup gets none, and its spots are released. Rarely, one that closes right behind its `BREAK` is left with an open break, as for any dropped call.
- A lineup that came too late, or whose save failed, is released. If the disk refuses that, the server tries again before each batch, and every 10 s. If it stops or crashes first, the break may be open although no caller got it, and `OPEN` shows it.
- A player's report is trusted. The played time isn't compared with the server's clock, and one past the break's end counts every spot. Any spot of an open break can be skipped, however long ago it was booked.
- A player's name may have a space in it, which adds a word to each of its `OPEN` lines.

### The disk and memory
- Requests are saved in batches, one batch at a time. So a slow disk also delays `STATUS`, `LIST`, `OPEN` and `SEEN`, and a write that would have been rejected may get `ERR down` if its batch can't be saved.
- The log of changes is folded into the tables when it has grown, after 10 s with no requests, on SIGTERM, or when memory is short. That empties the log, and forgets the spots that no longer count toward a cap. A fold that fails is logged, and the log still has every change.
- Requests wait during a fold, which takes about a quarter of a second after 8,000 breaks of 20 spots have ended, or half a second while 400,000 audiences have spots that count. A fold saves each break that has had a skip again, which takes about 1.5 s for 1,300 breaks of 600 spots.
- On a full disk, calls get filler and `CAMPAIGN` and `CAP` get `ERR down`, but `END`, `SKIP`, `REMOVE` and `UNCAP` work for as long as the store's reserve lasts.
- Room in memory goes by an estimate of what's held, so a restart doesn't change it. The server logs that it's full. `CAP` is never refused for memory, and new terms need more room only if their lists of languages and regions have more bytes in all.

### Starting and stopping
- The server doesn't listen until it has loaded its data. A second server on the same data exits with 3.
- On SIGTERM, calls that are waiting get their answers, and connections are closed within 11 s. Open breaks stay open, and can be ended after the restart.
- If a bug makes the server panic while it serves a batch, that batch's calls get filler and its other requests `ERR down`, and the server goes on from what's saved. It exits with 1 if that happens twice running with no request to blame, as when its data can't be loaded. A fold that runs out of memory, as it may when the memory is full and hundreds are connected, is put off instead.
- An operator's skip that an earlier build saved still stands.
- A build from before caps won't open data that has had anything about caps saved in it. One from before `SKIP` exits with 1 while the log has a skip in it.
