# Reviews

## 2027-01-09, at 4608061 (after SKIP)
Two bugs, both seen on the built server. Neither is in `SKIP`. Below, `DATES` stands for `2020-01-01T00:00:00Z 9999-01-01T00:00:00Z`.

### Bug 1: when one category pays well, a long break can lose most of its value
**Input.** On a fresh server, add 90 campaigns: ten of each length (10, 20 and 30 seconds) in each of `game`, `cola` and `bank`. Game pays 1,000 a second, and the others 100. With N from 0 to 9, they look like this:

    CAMPAIGN game-30-N game 30 30000 1000000 DATES * *
    CAMPAIGN cola-10-N cola 10 1000 1000000 DATES * *

Then, as the only caller, send `BREAK hi north 240 100`.

**Right answer.** A lineup that pays 186,000, or near it: six 30-second games, each followed by a 10-second cola. The spec has spots picked by value, and no campaign here is behind. A search may be cut short, but it shouldn't end far below what the same server finds at once for a *shorter* break, since that lineup would fit too.

**What it did.** It gave a lineup that pays 96,000, with three games and sixteen cheap spots, and no warning. The longest deadline doesn't cure it. Each row is what a lone call's lineup paid:

| Campaigns | Break and deadline | It paid | Possible | A shorter break paid |
|-|-|-|-|-|
| those 90 | 240 s, 100 ms | 96,000 | 186,000 | 144,000 for 180 s |
| those 90 | 240 s, 10,000 ms | 132,000, after 5 s | 186,000 | the same |
| 270: thirty of each, N from 0 to 29 | 600 s, 10,000 ms | 123,000, after 5 s | 465,000 | 237,000 for 300 s |
| 900: fifteen of each length (5, 10, 15, 20, 30 and 60) in `game`, at 300 a second, and in `k0` to `k8`, at 100 | 180 s, 10,000 ms | 27,000, after 5 s | 51,000 | 43,000 for 150 s |

It isn't only equal prices. Among 3,000 campaigns with random prices, where one category paid three times the rest, 180 seconds paid 16% less than 150 did, even with the longest deadline. In the worst random market, where one paid 100 times the rest, a longer break paid under a fifth of a shorter one.

### Bug 2: the server accepts more campaigns than it can load, and then won't stay up
**Input.** Start a fresh server with `STET_MEMORY=64M`, the limit that test/run.stet uses. For N from 0 to 9,999, send this, with the 100 regions written out:

    CAMPAIGN cN cola 10 100 1000 DATES * r0,r1,…,r99

After the first, open a break with `BREAK hi r1 10 1000`. At the end, stop the server with SIGTERM, and start it again with the same limit.

**Right answer.** It comes back with its campaigns and its open break, or else it refuses the campaigns that don't fit, with `ERR full`, and keeps serving. README.md says that there's room for 10,000, and every line is within the limits.

**What it did.** Every campaign got `OK`, and it stopped with 0. Each start after that printed `listening on`, logged "the work ran out of memory" and exited with 1. So no call gets even filler, the break can't be ended, and `REMOVE` can't be used to make room. Nothing is lost: the data opens with `STET_MEMORY=1G`.

With longer lists, it goes down while it's serving, and stays down in the same way. The 2,049th campaign of 300 regions did that at 64M, and the 4,382nd of 600 regions at 256M. With 30 regions each, 10,000 were fine at 64M.

### Known gaps that could hurt, for the owner to decide
Each is as NOTES.md says, and I saw each one.
- **A spot between two rivals can't be skipped.** In `fizz:20 vault:15 pop:10`, with two colas, `SKIP id vault` gets `ERR rivals`. A player that plays on without vault and sends `END id 50000` bills vault for a spot that nobody saw, which is what the ticket set out to stop. Otherwise it has to give up pop. This is NOTES.md's open question.
- **An operator's skip can bill the wrong spots.** In `fizz:20 vault:15 pop:10`, with no rivals, an operator skips fizz. The player isn't told, plays 26 seconds of the old lineup, and sends `END id 26000`. Vault and pop are both billed, though vault was cut off and pop never began.
- **One wrong number bills a whole break for good.** `END id 999999999`, sent a moment after the booking, counted every spot. Only `REMOVE`, which forgets all of a campaign's counts, takes that back.
- **Breaks that are never ended keep a campaign off the air.** Five of them held all of a quota of 5, so another player got filler, and `REMOVE` got `ERR held`. The owner has already accepted this one.

### What else I tried, and found right
- 1,500 random sessions against a separate model, with every command, three callers, kills and SIGTERMs. All 180,000 calls, of up to 90 seconds among up to 40 campaigns, got the best worth that an exact solver found.
- 24 callers at once, with deadlines down to 1 ms, skips, caps and repeats, through 47 restarts and a disk that refused writes now and then. Counts and caps were exact. Only kills left breaks that no caller got, as NOTES.md says.
- Strangers, more silent connections than there's room for, the edges of numbers and lines, a line cut short, and 300,000 requests on one connection.
- Two servers on one folder, a folder reached through a link or replaced in use, and each file cut short or removed. After a kill, a journal that's cut in half opens without its later writes, and the store logs that it was torn. After a SIGTERM it's refused.
- Markets of 10,000 campaigns, 100,000 audiences under a cap, and memory full of open breaks. With that memory at 64M and breaks of 600 spots, ten `OPEN`s at once all got `ERR down`, and the server carried on.

I didn't try a power failure, a disk that's really full, or a clock that's set back.
