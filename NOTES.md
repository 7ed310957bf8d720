# Notes

## Open questions about the spec
- **What aired, if a call drops before it says?** The server can't know. Releasing the spots could take a campaign past its quota, and counting them could bill for spots that never aired. So they stay held, and not shown, until the caller reconnects and reports, or an operator does. Nothing releases them by itself.
- **Who are rivals?** Any two campaigns in the same category, even if one advertiser bought both. Filler doesn't count as keeping them apart.
- **Is the quota also the promise?** Yes. One number is both the most showings and the number promised, spread evenly between the campaign's start and its end.
- **Should players be kept from crowding each other out?** They aren't. Requests are served in the order that they come, and players share the quotas and the memory. So one that floods the server, or never ends its breaks, can leave the others with filler. The alternative is a share for each player, which would also limit one that has many feeds.
- **How many regions, and how many long breaks at once?** The server is sized for README.md's day, and calls that it can't plan in time get filler. Planning is far slower if campaigns name over 63 languages or regions between them and each lists many, or if long breaks are filled from hundreds of spot lengths. Larger markets would need an index by region, or a rougher lineup when calls are queuing.

## Rules that must always hold
1. A break never runs over its seconds, and filler makes up exactly the rest.
2. Rivals never air side by side.
3. A campaign never goes past its quota, however many calls come at once, and even across a crash.
4. Only a spot that played to its end counts as shown, and it counts once. It stays counted until its campaign is removed.
5. When play resumes early, every spot that didn't finish goes back to its campaign.
6. A caller has a lineup by its deadline, even if that's only filler.
7. A spot airs only to an audience that its campaign bought, and only within the campaign's dates.
8. A campaign holds one showing for each open break that it's in, and no others.

## Other rules that a user would notice
- A player's report is trusted. The played time isn't compared with the server's clock, and one past the break's end counts every spot.
- A deadline runs from when the server reads the request, and doesn't include the network. A connection handles one request at a time, so breaks that are wanted at once each need their own.
- The server gives up a tenth of the deadline early, or 10 ms if that's less, to leave time to send filler.
- On SIGTERM, calls that are waiting get their answers, and connections are closed within 11 s. Open breaks stay open, and can be ended after the restart.
- A caller that hangs up, or closes its sending side, while it waits for a lineup gets none and holds nothing.
- A lineup that came too late, or whose save failed, is released. If the disk refuses that, the server tries again before each batch, and every 10 s. If it stops or crashes first, the break may be open although no caller got it, and `OPEN` shows it.
- Of several lineups with the same worth, a lone call gets the one that the search comes to first, unless that takes over about a millisecond. When other requests are waiting, it may get any of them.
- Requests are saved in batches, one batch at a time. So a slow disk also delays `STATUS`, `LIST` and `OPEN`, and a write that would have been rejected may get `ERR down` if its batch can't be saved.
- Requests also wait while the log is folded into the tables, which takes about a quarter of a second after 8,000 breaks of 20 spots have ended.
- On a full disk, calls get filler and `CAMPAIGN` gets `ERR down`, but `END` and `REMOVE` work for as long as the store's reserve lasts.
- Calls get filler, and the server logs it, while the open breaks would need over 70% of its memory (`STET_MEMORY`), at about 1 KB for each held spot. `END` still works.
- If a bug makes the server panic while it serves a batch, that batch's calls get filler and its other requests `ERR down`, and the server goes on from what's saved. It exits with 1 if that happens twice running with no request to blame, as when its data can't be loaded.
- A campaign airs only if the whole break, counted from when it's booked, is within its dates.
- Held spots count toward a campaign's pace, as if they'd been shown.
- New terms don't change a break that's already open, and a quota can't go below what's shown and held. To stop a campaign, move its end into the past.
- A campaign can't be removed while it's in an open break. Removing one forgets its counts.
