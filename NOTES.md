# Notes

## Open questions about the spec
- **How short a deadline, and how long a break, does rule 16 cover?** The ticket gives 200 ms and 150 seconds for worth, and 100 ms for its own market, so that's how it's taken. README.md says what was seen beyond that.

## Rules that must always hold
1. A break never runs over its seconds, and filler makes up exactly the rest.
2. Rivals never air side by side. Any two campaigns in the same category are rivals, even if one advertiser bought both, and filler doesn't part them. So a skip between two rivals gets `ERR rivals`, and changes nothing.
3. A campaign never goes past its quota, however many calls come at once, and even across a crash.
4. Only a spot that played to its end counts as shown, and it counts once. It stays counted until its campaign is removed.
5. When play resumes early, every spot that didn't finish goes back to its campaign.
6. A caller has a lineup by its deadline, even if that's only filler.
7. A spot airs only to an audience that its campaign bought, and only within the campaign's dates.
8. A campaign holds one showing for each open break that it's in, and no others.
9. A campaign is never booked for an audience whose count has reached its cap, however many calls come at once, and even across a crash.
10. A spot that was released never uses up a cap.
11. With no caps set, every answer is as it would be without caps, and as quick.
12. A skipped spot never counts as shown, and goes back to its campaign exactly once, even across a crash.
13. A skip changes no other break.
14. Only a break's own player can change which spots it's to play.
15. Whatever the server has accepted, it keeps serving, and starts again, within the same memory limit.
16. In a rush up to the day's size, every caller that has something to air gets a lineup by its deadline, worth close to the best.

## Other rules that a user would notice
- A dropped call's spots stay held, and not shown, until its caller or an operator reports. Nothing releases them by itself.
- The quota is also the promise: both the most showings and the number promised, spread evenly between the campaign's start and its end.
- Players have no shares of their own. Requests are served in the order that they come, so one player that floods the server, never ends its breaks or names ever more audiences can leave the others with filler.
- Markets larger than README.md's day needn't be planned in time, and calls that aren't get filler.
- A player's report is trusted. The played time isn't compared with the server's clock, and one past the break's end counts every spot.
- Any spot of an open break can be skipped, however long ago it was booked, since the server doesn't know how far play has got. An operator's skip that an earlier build saved still stands.
- A deadline runs from when the server reads the request, and doesn't include the network. A connection handles one request at a time, so breaks that are wanted at once each need their own.
- The server gives up a tenth of the deadline early, or 10 ms if that's less, to leave time to send filler.
- On SIGTERM, calls that are waiting get their answers, and connections are closed within 11 s. Open breaks stay open, and can be ended after the restart.
- A caller that hangs up, or closes its sending side, while it waits for a lineup gets none and holds nothing.
- A lineup that came too late, or whose save failed, is released. If the disk refuses that, the server tries again before each batch, and every 10 s. If it stops or crashes first, the break may be open although no caller got it, and `OPEN` shows it.
- Of several lineups with the same worth, a lone call gets the one that the search comes to first, unless that takes over about a millisecond. When other requests are waiting, it may get any of them.
- Requests are saved in batches, one batch at a time. So a slow disk also delays `STATUS`, `LIST`, `OPEN` and `SEEN`, and a write that would have been rejected may get `ERR down` if its batch can't be saved.
- Requests also wait while the log is folded into the tables, which takes about a quarter of a second after 8,000 breaks of 20 spots have ended, or half a second while 400,000 audiences have spots that count. A fold saves each break that has had a skip again, which takes about 1.5 s for 1,300 breaks of 600 spots.
- On a full disk, calls get filler and `CAMPAIGN` and `CAP` get `ERR down`, but `END`, `SKIP`, `REMOVE` and `UNCAP` work for as long as the store's reserve lasts.
- Room in memory goes by an estimate of what's held, so a restart doesn't change it. While it's full, calls get filler and the server logs it. `CAP` is never refused for memory, and new terms need more room only if their lists of languages and regions have more bytes in all.
- The server doesn't listen until it has loaded its data.
- If a bug makes the server panic while it serves a batch, that batch's calls get filler and its other requests `ERR down`, and the server goes on from what's saved. It exits with 1 if that happens twice running with no request to blame, as when its data can't be loaded. A fold that runs out of memory, as it may when the memory is full and hundreds are connected, is put off instead.
- A campaign airs only if the whole break, counted from when it's booked, is within its dates.
- Held spots count toward a campaign's pace, as if they'd been shown.
- New terms don't change a break that's already open, and a quota can't go below what's shown and held. To stop a campaign, move its end into the past.
- A campaign can't be removed while it's in an open break. Removing one forgets its counts and its cap.
- A spot counts toward its campaign's cap, for its break's language and region, from its booking until one span later, unless it's released first. The span is the one in force at the booking, and the booking's time is the one that `OPEN` shows, in whole milliseconds.
- Spots that were booked while their campaign had no cap never count. Nor do those from before an `UNCAP` or a `REMOVE`.
- A new number of showings applies at once to the spots that still count. No cap changes a break that's already open.
- Spots that no longer count are forgotten at the next fold: when the log has grown, after 10 s with no requests, on SIGTERM, or when memory is short.
- If the clock is set back, spots count for that much longer, but those that have been forgotten don't count again.
- Once this build has saved anything about caps, a build from before them won't open the data.
- A build from before `SKIP` exits with 1 while the log has a skip in it. A fold, as on SIGTERM, empties the log.
