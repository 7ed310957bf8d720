# Filling the Cricket Break

An ad selection server for live streams. A player asks for a break with an audience, a length and a deadline, and gets an ordered lineup of spots, padded with filler. The call stays open while the break plays. The player then says how much of it aired: finished spots count as shown, and the rest go back to their campaigns. Campaigns, caps, counts and open breaks are kept on disk.

## Running it

    stet build -o breaks
    export OPERATORS=desk:change-this-desk-token PLAYERS=feed:change-this-feed-token
    ./breaks --listen 127.0.0.1:9000 --data data

Each variable holds `name:token` pairs, with commas between them. Use random tokens of 16 bytes or more, and a private network, since the protocol isn't encrypted. It's lines of text over TCP, so `nc 127.0.0.1 9000` will do as a client. An operator sets up the campaigns:

    > AUTH change-this-desk-token
    OK
    > CAMPAIGN fizz cola 20 900 500 2027-01-01T00:00:00Z 2099-01-01T00:00:00Z * *
    OK
    > CAMPAIGN pop cola 10 600 500 2027-01-01T00:00:00Z 2099-01-01T00:00:00Z hi,ta *
    OK
    > CAMPAIGN vault bank 15 300 500 2027-01-01T00:00:00Z 2099-01-01T00:00:00Z * north
    OK

A wicket falls, and a player wants 50 seconds within 100 ms. The bank comes between the colas. Play resumes after 38 seconds, partway through the third spot (your id will differ):

    > AUTH change-this-feed-token
    OK
    > BREAK hi north 50 100
    LINEUP 0668a13e1394f0d81deb552c8c0a6355 fizz:20 vault:15 pop:10 filler=5
    > END 0668a13e1394f0d81deb552c8c0a6355 38000
    OK shown=2 released=1

## The protocol
A connection begins with `AUTH token`. After that, each request gets one reply, in order.

| Who | Request | Reply |
|-|-|-|
| player | `BREAK language region seconds deadline-ms` | `LINEUP id campaign:seconds … filler=seconds`, or `FILLER seconds`, which holds nothing and needs no `END` |
| both | `END id played-ms` | `OK shown=n released=n`. Send it when the break is over or cut short |
| player | `SKIP id name` | The lineup to play from now on, as for `BREAK`. It takes that campaign's spot out of an open break |
| both | `OPEN [after-id]` | `OK n`, and a line for each of up to 100 open breaks: id, player, language, region, time booked and lineup |
| operator | `CAMPAIGN name category seconds price quota starts ends languages regions` | `OK`. It adds a campaign, or changes its terms and keeps its counts and its cap |
| operator | `STATUS name` | `OK quota=n shown=n held=n` |
| operator | `LIST [after-name]` | `OK n`, and a line for each of up to 100 campaigns: its name and its counts |
| operator | `REMOVE name` | `OK`, unless the campaign is in an open break. It forgets its counts and its cap |
| operator | `CAP name showings span` | `OK`. It gives a campaign a cap for each audience, or changes it and keeps its counts |
| operator | `UNCAP name` | `OK`, even if there was no cap. It forgets what counted toward it |
| operator | `SEEN name language region` | `OK cap=n span=n counted=n wait=n`, or `OK cap=none`. `wait` is the seconds, rounded up, until fewer than the cap would count |

Names have 1 to 32 of `a-z`, `0-9` and `-`. Languages and regions are names with commas between them, or `*` for all. Times are in RFC 3339. Seconds go from 1 to 600, a deadline from 1 to 10,000, the price of one showing from 1 to 10^12, a quota from 0 to 10^9, a cap's showings from 1 to 100, and its span from 1 to 86,400 seconds. There's room for 10,000 campaigns, and for 10,000 open breaks for each player, if they fit in memory (see below).

A rejection is `ERR word`, and changes nothing (src/rejection.stet explains the words). `ERR down` means that a write may or may not have been saved. It's safe to send `END` again, and `ERR missing` then means that the first one counted. The server closes the connection after a bad `AUTH`, `ERR unknown`, `ERR long` (a line over 4,096 bytes), `ERR busy` (too many connections), or 15 minutes of silence.

**If a call drops,** its spots stay held, and nothing releases them by itself. Connect again and send `END`. If the lineup itself was lost, find it with `OPEN`, and end it at 0. A player sees, changes and ends only its own breaks. An operator sees and ends anyone's, but its `SKIP` gets `ERR denied`.

**If a spot won't play,** `SKIP` releases it at once. The later spots move up, its seconds go to the filler, and `END`'s played time is measured along the new lineup, from its start. Skipping the last one that's left gives `FILLER seconds`, and closes the break. A spot that's between two rivals gets `ERR rivals`, and stays: skip the spots after it first, from the last one back, or end the break there. After `ERR down` it's safe to send `SKIP` again. `ERR missing` then means that the first one counted, and `OPEN` shows what's left.

## How much fits
The memory limit is `STET_MEMORY`, as in `STET_MEMORY=64M`, or else the container's or the machine's. The program keeps 6 MB of it. Data may take 65% of the rest, and campaigns alone 55%, so that they leave room for breaks.

| Each | Counts as |
|-|-|
| campaign | 1.7 KB, and 7 bytes for each byte in its lists of languages and regions |
| open break | 1.5 KB, and 0.8 KB for each spot |
| spot that counts toward a cap | 0.55 KB, and 1.5 KB for each audience that has any |

So 64M has room for 10,000 campaigns of 30 regions (`r0` to `r29`) and 1,900 open breaks of 8 spots, or for 7,500 campaigns of 100 regions, or 2,900 of 300. At 600M, any 10,000 campaigns fit. A full 64M also has room for about 500 connections, so allow another 15 KB for each one more.

A campaign that doesn't fit, or new terms that don't, get `ERR full`. Terms that need no more room are always taken, and `REMOVE` makes room at once. When the memory is full, calls get filler, and `END`, `SKIP`, `UNCAP` and `REMOVE` still work.

If the data is already past that, as after lowering the limit, the server says so at the start, and names `STET_MEMORY`. It goes on if it can load the data, so that you can remove some. If it can't, it exits with 1 before it listens.

## How spots are chosen
A spot's worth is its price, times how much faster than planned its campaign has to air to keep its promise, from 1 to 4. So one with nothing shown at half time counts double. The server looks for the set of spots with the most worth that fits, and whose rivals can be kept apart. The most valuable go first, since an early return cuts off the end.

`CAP fizz 2 600` sells "at most twice in ten minutes". Each audience, which is a language and a region together, has its own count. A spot counts for one span from its booking, whether it's held or shown, and stops at once if it's released. While an audience's count is at or over the cap, that campaign isn't on offer to it, however far behind it is.

For most calls, a planner finds the best set in a few microseconds. A call with too many likely spots for that, as in a very long break or among equal rates, gets a draft, which takes some tens of microseconds and is nearly always the best set too. If the call is alone, or nearly, it also gets a search, and has the better of the two. That stops when it knows that it has the best set, when other searches are waiting, when the server is told to stop, or halfway to the deadline, which leaves time to save. If another call has meanwhile taken a chosen campaign's last showing or reached its cap, a short second plan uses what's left. In a rush, the time until the first deadline is shared among the calls that are waiting, and a planner that has been slow is skipped. A caller gets only filler if nothing can air, if its spots can't be planned and saved in time, or if memory is short.

**How good a lineup is.** With up to 3,000 campaigns and a deadline of 200 ms, it has at least 95% of the best worth, whichever categories pay best. That's for a lone call of any length, and for a rush of 500 with breaks of up to 150 seconds. It's tested on drawn markets, and isn't proved. Beyond that, nothing is promised:
- A draft that lacks the time or memory fills part of the break greedily. In 1,000 drawn markets, 600-second drafts with a rush's share of time had over 96% of a full one's worth, but a market can be made to do worse.
- On four cores, 500 calls for 120 seconds at a flat rate were all answered in about 30 ms, and for 600 seconds in about 60. Where the best spots are only a second or two long it takes three times that, so on a busy machine some calls get filler at 100 ms, or with the longest breaks.

test/day.stet plays a day of 100 breaks, at each of which 500 feeds ask at once among 3,000 campaigns. On four cores, which it shared with the server, every call had its lineup. All 500 were typically answered in 6 ms, the whole day took about 1 s, and the server's peak memory was about 25 MB. Among 10,000 campaigns, 200 calls at once for the longest break all had lineups within a deadline of 200 ms.

It also plays the day with every campaign capped at 2 in 600 seconds, and so fast that no spot stops counting. Every call had its lineup, the slowest in under 90 ms, and the peak memory was about 65 MB. The script prints those times, and doesn't fail on them.

In src/, a request goes from talk to filling (the deadline), and through desk to the clerk. That one task keeps the books: a ledger in memory, which journal saves in the store as a log, with one page for each batch of requests. For a lineup it uses offers (targeting and pacing), shelves, the planner with its prices and knapsack, or else a draft with its packing, and ordering. Pace shares out its time, and memory says what fits. Workers run booking's search, with its ceiling and handicap. The rules are in lineup, campaigns, caps, ledger and state, whose rule on counts has its own tally in audit. Longer proofs are in src/proofs/.

src/main.counts is a profile, which saves about 6% of the server's CPU time. After a large change, take it again with `stet build --profile`, under test/day.stet, test/run.stet and slow/rush.stet.

The scripts in slow/ take over a minute each, and the gate doesn't run them. rush.stet checks deadlines and worth by the clock, and quiet.stet leaves a full server alone. Build one with `stet build slow/rush.stet -o rush`, and run it in an empty folder, with the server's path in `PROGRAM` and a free port in `PORT`.

## What's proved
Three gaps apply throughout:
- Parsing a request, and carrying it and its reply between the connection and the clerk, are only tested.
- The rules on `CAMPAIGN`, `REMOVE` and `SEEN` are proved of the functions that do their work. That those commands call the right ones is only tested, as are the counts that `STATUS` and `LIST` show.
- No proof covers running out of memory.

**Lineups**
- A lineup's spots never run over its seconds, and its filler is exactly the rest. Neighbors are never in the same category, and no campaign is in it twice.
- A campaign is on offer just if it bought the call's audience, the break is within its dates, its spot fits, it has quota left and the audience is under its cap. Its worth is from one to four times its price, by how far behind it is.
- The break that's held for a call has that call's length, player and audience. Its length, and that each spot is on offer, are checked on every call, and it's proved that no break is opened without those checks. A lineup that passes is held, unless its player has too many breaks open. That a call gets any spots at all is only tested.
- A call's search and its save are each allowed at least a third of its deadline. Keeping to those times is only tested.
- The `LINEUP` reply lists just the spots that are held, in order. A waiting request is only handed an answer that was addressed to it.

**Counts**
- A campaign's shown and held spots together never exceed its quota.
- A campaign always holds one showing for each open break that it's in, and no others, so it can't be removed while it's in one.
- Opening a break records it as given, and holds one showing for each of its spots. It changes no other campaign or break.
- `END` works for an open break's own player or an operator, and for nobody else. Each spot that had finished by the reported time adds one showing to its campaign, each other spot is released, and the reply gives those two numbers. The break can't be ended again, and no other campaign or break changes.
- Only ending a break counts a showing, and only removing a campaign forgets any. Releasing a lineup that nobody got counts none.
- A command runs with its own caller's rights, and changes nothing if it's rejected. Apart from `BREAK`, a player can only use `OPEN`, `END` and `SKIP`.

**Skips**
- No command changes an open break's spots unless it's from that break's own player. An operator can only end it.
- `SKIP` works for an open break's own player and nobody else, just if the campaign is in that break and its spot isn't between two rivals. Which word a rejection gets is only tested.
- It releases that spot's hold and its place under a cap, and counts no showing. The spot can't be skipped again, and ending its break afterward neither counts nor releases it.
- The break keeps its other spots in order, and its player, audience, length and time of booking, or is closed if no spot is left. The reply gives just what's left. No other break or campaign changes.

**Caps**
- No break is held with a campaign whose cap its audience has reached, so no booking takes a count past its cap. That's checked on every call, as part of being on offer. That the planner leaves out just those campaigns, and fills the break from the rest, is only tested.
- Opening a break makes each of its capped spots count for that audience alone, until one span after the break's time of booking. A spot with no cap adds nothing. That the time of booking is the clock's is only tested.
- Ending a break stops its released spots from counting, and changes no other spot's place or time. That covers a lineup that nobody got.
- An operator's `CAP` changes just that campaign's cap, and keeps its counts. `UNCAP` and `REMOVE` forget both, and `CAMPAIGN` changes neither.
- The count and the wait that are worked out for `SEEN` are exact. Putting them in its reply is only tested.
- Forgetting the spots that no longer count changes no count, then or later, unless the clock is set back.

**Saving**
- A request gets no answer but filler or `ERR down` until its changes have been saved.
- Each save has every change since the last one. The exception is forgetting the spots that no longer count, which is saved when the log is folded into the tables, or else undone.
- Loading gives back the campaigns, open breaks, caps and caps' counts as they were saved, before or after a fold. That there's memory enough to load them is only tested.
- However full the memory is, a campaign can be given any terms that have the same lists and a large enough quota.
- Those proofs take the store's word that it keeps what it's given, through crashes too. That, and catching up after a save whose outcome is unknown, are only tested.

**Planning**
- The lists that the planner chooses from have each campaign once, in order, and at its true worth, even if the clock goes back.
- The planner's set has only campaigns that are running and have quota left, with none twice. It fits the break and its rivals can be kept apart, and any such set is put in order with no spot lost. The planner may also give up, and that it seldom does is only tested.
- The planner never panics, unless it runs out of stack. That doesn't cover the draft or the search, which take over for long breaks, ties and rushes.
- The planner's upper bound is sound: no lineup of the spots that it considers is worth more. That it finds the best lineup is only tested. Nothing is proved of the worth of a draft or a search.

## What's checked as it runs
The store refuses any change that breaks one of these, whatever code makes it. A fold that's refused is logged, and the log still has every change.
- In the tables, a campaign holds one showing for each open break that it's in. That's checked again when they're loaded.
- A showing is counted only as its hold ends, and stays counted. A change either just adds a page to the log, or leaves every campaign's counts as the tables and the log had them, by a tally that shares no code with the ledger.

## What's only tested
- That replies come by their deadlines, and calls and skips that come at once.
- That the planner or a finished search gives the best possible set (against trying every one, and against each other), that the shelves leave out no offer that it needs, and that the most valuable spots go first.
- That a draft is close to the best, against a plain model, and that every call in a rush gets one in time.
- That the sets of the draft and the search can air. If one couldn't, it would panic, and nothing would be held.
- That a panic in the clerk costs only its batch, that no mix of campaigns, open breaks and new audiences stops the server or keeps it from starting, and that spots that no longer count leave its memory and disk.
- Signing in, whose breaks `OPEN` lists, parsing, and the wording of the other replies.
- That a lineup that was sent stays held through crashes and power failures, that one that wasn't collected is released whatever fails short of a crash, and that a break can be ended or a spot skipped on a full disk.
