# Reviews
Bugs 1 to 4 have since been fixed, and an operator can no longer skip. The other gaps stand.

## 2027-01-09, at 4608061 (after SKIP)
Two bugs, both seen on the built server. Neither is in `SKIP`. Below, `DATES` stands for `2020-01-01T00:00:00Z 9999-01-01T00:00:00Z`.

### Bug 1: when one category pays well, a long break can lose most of its value
**Input.** On a fresh server, add 90 campaigns: ten of each length (10, 20 and 30 seconds) in each of `game`, `cola` and `bank`. Game pays 1,000 a second, and the others 100. With N from 0 to 9, they look like this:

    CAMPAIGN game-30-N game 30 30000 1000000 DATES * *
    CAMPAIGN cola-10-N cola 10 1000 1000000 DATES * *

Then, as the only caller, send `BREAK hi north 240 100`.

**Right answer.** A lineup that pays 186,000, or near it: six 30-second games, each followed by a 10-second cola. The spec has spots picked by value, and no campaign here is behind. A search may be cut short, but it shouldn't end far below what the same server finds at once for a *shorter* break, since that lineup would fit too.

**What it did.** It gave a lineup that pays 96,000, with three games and sixteen cheap spots, and no warning. The longest deadline doesn't cure it. Each row is what a lone call's lineup paid:

| Campaigns | Break and deadline | It paid | Possible | A shorter break paid |
|-|-|-|-|-|
| those 90 | 240 s, 100 ms | 96,000 | 186,000 | 144,000 for 180 s |
| those 90 | 240 s, 10,000 ms | 132,000, after 5 s | 186,000 | the same |
| 270: thirty of each, N from 0 to 29 | 600 s, 10,000 ms | 123,000, after 5 s | 465,000 | 237,000 for 300 s |
| 900: fifteen of each length (5, 10, 15, 20, 30 and 60) in `game`, at 300 a second, and in `k0` to `k8`, at 100 | 180 s, 10,000 ms | 27,000, after 5 s | 51,000 | 43,000 for 150 s |

It isn't only equal prices. Among 3,000 campaigns with random prices, where one category paid three times the rest, 180 seconds paid 16% less than 150 did, even with the longest deadline. In the worst random market, where one paid 100 times the rest, a longer break paid under a fifth of a shorter one.

### Bug 2: the server accepts more campaigns than it can load, and then won't stay up
**Input.** Start a fresh server with `STET_MEMORY=64M`, the limit that test/run.stet uses. For N from 0 to 9,999, send this, with the 100 regions written out:

    CAMPAIGN cN cola 10 100 1000 DATES * r0,r1,…,r99

After the first, open a break with `BREAK hi r1 10 1000`. At the end, stop the server with SIGTERM, and start it again with the same limit.

**Right answer.** It comes back with its campaigns and its open break, or else it refuses the campaigns that don't fit, with `ERR full`, and keeps serving. README.md says that there's room for 10,000, and every line is within the limits.

**What it did.** Every campaign got `OK`, and it stopped with 0. Each start after that printed `listening on`, logged "the work ran out of memory" and exited with 1. So no call gets even filler, the break can't be ended, and `REMOVE` can't be used to make room. Nothing is lost: the data opens with `STET_MEMORY=1G`.

With longer lists, it goes down while it's serving, and stays down in the same way. The 2,049th campaign of 300 regions did that at 64M, and the 4,382nd of 600 regions at 256M. With 30 regions each, 10,000 were fine at 64M.

### Known gaps that could hurt, for the owner to decide
Each is as NOTES.md says, and I saw each one.
- **A spot between two rivals can't be skipped.** In `fizz:20 vault:15 pop:10`, with two colas, `SKIP id vault` gets `ERR rivals`. A player that plays on without vault and sends `END id 50000` bills vault for a spot that nobody saw, which is what the ticket set out to stop. Otherwise it has to give up pop. This is NOTES.md's open question.
- **An operator's skip can bill the wrong spots.** In `fizz:20 vault:15 pop:10`, with no rivals, an operator skips fizz. The player isn't told, plays 26 seconds of the old lineup, and sends `END id 26000`. Vault and pop are both billed, though vault was cut off and pop never began.
- **One wrong number bills a whole break for good.** `END id 999999999`, sent a moment after the booking, counted every spot. Only `REMOVE`, which forgets all of a campaign's counts, takes that back.
- **Breaks that are never ended keep a campaign off the air.** Five of them held all of a quota of 5, so another player got filler, and `REMOVE` got `ERR held`. The owner has already accepted this one.

### What else I tried, and found right
- 1,500 random sessions against a separate model, with every command, three callers, kills and SIGTERMs. All 180,000 calls, of up to 90 seconds among up to 40 campaigns, got the best worth that an exact solver found.
- 24 callers at once, with deadlines down to 1 ms, skips, caps and repeats, through 47 restarts and a disk that refused writes now and then. Counts and caps were exact. Only kills left breaks that no caller got, as NOTES.md says.
- Strangers, more silent connections than there's room for, the edges of numbers and lines, a line cut short, and 300,000 requests on one connection.
- Two servers on one folder, a folder reached through a link or replaced in use, and each file cut short or removed. After a kill, a journal that's cut in half opens without its later writes, and the store logs that it was torn. After a SIGTERM it's refused.
- Markets of 10,000 campaigns, 100,000 audiences under a cap, and memory full of open breaks. With that memory at 64M and breaks of 600 spots, ten `OPEN`s at once all got `ERR down`, and the server carried on.

I didn't try a power failure, a disk that's really full, or a clock that's set back.

## 2027-01-09, at 84e1fc3 (a second look at the same code)
Two more bugs, both seen on the built server, and a plainer case of bug 1. None loses data or miscounts a showing. `DATES` is as above.

### Bug 3: in a rush no larger than README.md's day, many feeds get only filler
**Input.** On a fresh server, add 3,000 campaigns that are sold at a flat rate. For N from 0 to 2,999, the spot has S = 6 + N mod 25 seconds. If N mod 7 is 0, it's in `k0` and pays 2,000 × S. Otherwise it's in `k` followed by 1 + N mod 29, and pays 1,000 × S. The first two are:

    CAMPAIGN ad-0 k0 6 12000 1000000 DATES * *
    CAMPAIGN ad-1 k2 7 7000 1000000 DATES * *

Sign in 500 connections as a player, and send `BREAK lX rY 120 200` on all of them at once, for 10 languages and 50 regions. End each lineup at 0, wait 0.3 s, and repeat.

**Right answer.** 500 lineups. The spec gives a caller "the best lineup so far" at its deadline. README.md gives only filler if nothing can air, a save is too slow or memory is short, and none of those is so. NOTES.md excuses only markets larger than the day, and this has the day's campaigns, lengths, categories, feeds and deadline.

**What it did.** Up to 234 of the 500 got `FILLER 120`, and nothing was logged. It varies with the machine's speed, so try several servers and many rushes. These are on four cores, shared with the client:

| Campaigns | Break and deadline | Rushes with filler | Feeds that got it |
|-|-|-|-|
| those 3,000 | 120 s, 200 ms | 28 of 51, all on two servers of four | up to 234 |
| the first 1,000 | 120 s, 200 ms | 6 of 31 | up to 161 |
| those 3,000 | 120 s, 100 ms | 40 of 40 | 262 to 433 |
| those 3,000 | 60 s, 100 ms | 0 of 40 | none |
| 3,000, at rates spread by 30% each way | 120 s, 200 ms | 0 of 28 | none |

The spread rates also gave filler at 100 ms. With the day's own rates, targeting and pacing, I saw it at 200 ms only for breaks of 600 s.

### Bug 4: a player's open breaks can stop a server whose campaigns fit
**Input.** Start a fresh server with `STET_MEMORY=64M`. For N from 0 to 9,999, send this, with K = N mod 30 and the 30 regions written out:

    CAMPAIGN cN kK 15 1000 1000000 DATES * r0,r1,…,r29

Unlike bug 2's, these campaigns load after a restart. As one player, send `BREAK hi r1 120 1000` until it gets filler, which takes about 5,200 calls, and end none. Then send nothing for half a minute.

**Right answer.** It stays up, calls get filler, and `END` still works, as NOTES.md says. README.md lists as tested that open breaks "can't use up the server's memory".

**What it did.** It logged that memory was short, and later, twice, that "the work ran out of memory". It exited with 1 about 20 s after the last call. After a restart it answered, and exited again after 20 s of quiet. Ending the breaks straight after a start cured it, and nothing was lost.

At 128M, with 100 regions each, it did the same after 9,999 calls that all got lineups, with no warning first. At 64M it stayed up with 3,000 open breaks, or with 20 regions each. A busy server isn't safe either: with memory full of breaks, it exited while an operator was changing the campaigns' prices.

### Bug 1 also hits the day's own breaks
It needs neither a long break nor a large gap in prices. Among bug 3's campaigns, where one category pays just double, a lone call with a deadline of 200 ms got these. "Possible" is from an exact solver.

| Break | It paid | Possible | With 10,000 ms | In a rush of 500 |
|-|-|-|-|-|
| 75 s | 138,000 | 138,000 | not tried | 135,000 |
| 90 s | 120,000 | 168,000 | 126,000 | 102,000 to 114,000 |
| 150 s | 174,000 | 276,000 | 180,000 | 162,000 to 168,000 |

### Gaps that could hurt, for the owner to decide
- **A clock that's briefly wrong can shut a campaign out for as long as it was off.** In a simulation, a spot under `CAP fizz 1 600` was shown while the clock was a year ahead. Once it was put right, `SEEN` gave `wait=31536540`. That's as NOTES.md says. `UNCAP` clears it, but for every audience.
- **A caller that hangs up at once is very rarely left holding its spots.** That happened to 3 of 3,000 that closed right behind their `BREAK`, one after another, and to none of 15,000 in a later try. NOTES.md says that such a caller holds nothing. They're then like any dropped call's, so I don't count it as a bug.
- **A player's name may have a space in it.** With `PLAYERS="star sports:…"`, each of its `OPEN` lines has an extra word, so a client that goes by position takes `sports` for the language.

### What else I tried, and found right
- About 70,000 calls of up to 150 s in 1,750 random markets, against an exact solver. They had up to 1,500 campaigns, 200 regions and 70 languages, with pacing, caps, small quotas, changes of terms, and prices from 1 to 10^12. Each call that wasn't cut short got the best worth, in the right order. The 25 that were cut short came within 10%.
- 16 callers booking, skipping and ending while syncs, writes and truncations failed or were slow, and through seven handovers by `STET_TAKE_OVER`. Every count was exact, and no break was left open.
- Data from the builds at 5b7147b, 0ee75d6 and 44318ba, after a kill and after a SIGTERM. It opened with the same counts and breaks, which could be skipped and ended.
- Deadlines of 20 ms through a minute of capped rushes and folds. Of 13,600 replies, four were over 3 ms late, and none over 5 ms.
- Memory full of caps' counts or audiences, at 48M to 128M, and then new terms, a kill and a restart. Dates in the years 0 and 9999, offsets, and a leap second.
- In simulation only: a clock set back, three idle days, and 1,000 breaks ended on a full disk, each with power failures.

I didn't try a backup and its restore, or a real power failure or full disk.
