# Filling the Cricket Break

This server chooses the advertising for a live stream. When play stops, the stream's player asks it to fill a break for one language and region, by a deadline. It answers with a lineup of spots, which keeps rival advertisers apart and is padded with filler. The player later reports how much of the break aired. Spots that finished count as shown, and the rest go back to their campaigns. All of that is kept on disk.

## Filling a break
Build the server and start it:

    stet build -o breaks
    export OPERATORS=desk:change-this-desk-token PLAYERS=feed:change-this-feed-token
    ./breaks --listen 127.0.0.1:9000 --data data

Operators manage the campaigns, and players ask for breaks. Each variable holds `name:token` pairs, with commas between them. Use random tokens of 16 bytes or more, and a private network, since the protocol isn't encrypted.

Once the server says that it's listening, paste this into bash in another terminal. An operator adds three campaigns. A player then asks for 50 seconds within 100 ms, and reports that play resumed after 38.

    connect() { exec 3<>/dev/tcp/127.0.0.1/9000; say "AUTH $1"; }
    say() { echo "$1" >&3; read -r reply <&3; echo "$reply"; }
    dates="2020-01-01T00:00:00Z 2099-01-01T00:00:00Z"

    connect change-this-desk-token
    say "CAMPAIGN fizz cola 20 900 500 $dates * *"
    say "CAMPAIGN pop cola 10 600 500 $dates hi,ta *"
    say "CAMPAIGN vault bank 15 300 500 $dates * north"

    connect change-this-feed-token
    say "BREAK hi north 50 100"
    say "END $(echo "$reply" | cut -d ' ' -f 2) 38000"

It prints `OK` five times, and then these lines, with another id:

    LINEUP 0668a13e1394f0d81deb552c8c0a6355 fizz:20 vault:15 pop:10 filler=5
    OK shown=2 released=1

The bank comes between the two colas. Play resumed partway through the third spot, so that one is released.

## The protocol
Requests and replies are lines of text over TCP. A connection begins with `AUTH token`. After that, each request gets one reply, in order.

| Who | Request | Reply |
|-|-|-|
| player | `BREAK language region seconds deadline-ms` | `LINEUP id campaign:seconds … filler=seconds`, or `FILLER seconds`, which holds nothing and needs no `END` |
| both | `END id played-ms` | `OK shown=n released=n`. Send it when the break is over or cut short |
| player | `SKIP id name` | The lineup to play from now on, as for `BREAK`. It takes that campaign's spot out of an open break |
| both | `OPEN [after-id]` | `OK n`, and a line for each of up to 100 open breaks: id, player, language, region, time booked and lineup |
| operator | `CAMPAIGN name category seconds price quota starts ends languages regions` | `OK`. It adds a campaign, or changes its terms and keeps its counts and its cap |
| operator | `STATUS name` | `OK quota=n shown=n held=n` |
| operator | `LIST [after-name]` | `OK n`, and a line for each of up to 100 campaigns: its name and its counts |
| operator | `REMOVE name` | `OK`, unless the campaign is in an open break. It forgets its counts and its cap |
| operator | `CAP name showings span` | `OK`. It gives a campaign a cap for each audience, or changes it and keeps its counts |
| operator | `UNCAP name` | `OK`, even if there was no cap. It forgets what counted toward it |
| operator | `SEEN name language region` | `OK cap=n span=n counted=n wait=n`, or `OK cap=none`. `wait` is the seconds, rounded up, until fewer than the cap would count |

A player sees, changes and ends only its own breaks. An operator sees and ends anyone's, but its `SKIP` gets `ERR denied`.

A rejection is `ERR word`, and changes nothing (src/rejection.stet explains the words). `ERR down` means that a write may or may not have been saved. It's safe to send `END` or `SKIP` again, and `ERR missing` then means that the first one counted. The server closes the connection after a bad `AUTH`, `ERR unknown`, `ERR long` (a line over 4,096 bytes), `ERR busy` (too many connections), or 15 minutes of silence.

**If a call drops,** its spots stay held, and nothing releases them by itself. Connect again and send `END`. If the lineup itself was lost, find it with `OPEN`, and end it at 0.

**If a spot won't play,** `SKIP` releases it at once. The later spots move up, its seconds go to the filler, and `END`'s played time is measured along the new lineup, from its start. Skipping the last one that's left gives `FILLER seconds`, and closes the break. A spot that's between two rivals gets `ERR rivals`, and stays. Skip the spots after it first, from the last one back, or end the break there.

## How spots are chosen
A spot's worth is its price, times how much faster than planned its campaign has to air to keep its promise, from 1 to 4. So one with nothing shown at half time counts double. The server looks for the set of spots with the most worth that fits, and whose rivals can be kept apart. The most valuable go first, since an early return cuts off the end.

`CAP fizz 2 600` sells "at most twice in ten minutes". Each audience, which is a language and a region together, has its own count. A spot counts for one span from its booking, whether it's held or shown, and stops at once if it's released. A campaign isn't on offer to an audience that has reached its cap, however far behind it is.

For most calls, a planner finds the best set in a few microseconds. The others get a quick draft, and if there's time to spare, a search that stops by halfway to the deadline. A caller gets only filler if nothing can air, if its spots can't be planned and saved in time, or if memory is short.

## Limits
Names have 1 to 32 of `a-z`, `0-9` and `-`. Languages and regions are names with commas between them, or `*` for all. Times are in RFC 3339. Seconds go from 1 to 600, a deadline from 1 to 10,000, the price of one showing from 1 to 10^12, a quota from 0 to 10^9, a cap's showings from 1 to 100, and its span from 1 to 86,400 seconds.

With up to 3,000 campaigns and a deadline of 200 ms, a lineup has at least 95% of the best worth. That goes for a lone call of any length, and for 500 calls at once with breaks of up to 150 seconds. Beyond that, a lineup may be worth less, and some calls may get filler, most likely where the best spots are only a second or two long.

There's room for 10,000 campaigns, and for 10,000 open breaks for each player, if they fit in memory. The memory limit is `STET_MEMORY`, as in `STET_MEMORY=64M`, or else the container's or the machine's. The program keeps 6 MB of it. Data may take 65% of the rest, and campaigns alone 55%.

| Each | Counts as |
|-|-|
| campaign | 1.7 KB, and 7 bytes for each byte in its lists of languages and regions |
| open break | 1.5 KB, and 0.8 KB for each spot |
| spot that counts toward a cap | 0.55 KB, and 1.5 KB for each audience that has any |

So 64M has room for 10,000 campaigns of 30 regions and 1,900 open breaks of 8 spots, or for 7,500 campaigns of 100 regions, or 2,900 of 300. At 600M, any 10,000 campaigns fit. A full 64M also has room for about 500 connections. Allow another 15 KB for each one more.

A campaign or new terms that don't fit get `ERR full`, but terms that need no more room are always taken, and `REMOVE` makes room at once. When the memory is full, calls get filler, and `END`, `SKIP`, `UNCAP` and `REMOVE` still work. If the data is already too large at the start, the server says to raise `STET_MEMORY`. It goes on if it can load the data, so that you can remove some, and otherwise exits with 1 before it listens.

## What's proved
`stet prove` proves these of the functions that do the work. No proof covers running out of memory, or the path between those functions and a connection.

- **Lineups.** A lineup never runs over its seconds, and its filler is exactly the rest. It has no rivals side by side, and no campaign twice. The `LINEUP` reply lists just the spots that are held, in order.
- **Offers.** A campaign is on offer just if it bought the audience, the break is within its dates, its spot fits, it has quota left and the audience is under its cap. That each spot is on offer is checked on every call, and it's proved that no call's break is opened without that check.
- **Quotas.** A campaign's shown and held spots together never exceed its quota. It holds one showing for each open break that it's in, and no others.
- **Reports.** `END` counts each spot that had finished, releases the others, and changes no other campaign or break. A break ends once, and only for its own player or an operator. Nothing else counts a showing, and only removing a campaign forgets any.
- **Skips.** Only a break's own player can change its spots. `SKIP` works unless the spot is missing or between two rivals. It releases just that spot, which ending the break then neither counts nor releases again.
- **Caps.** No booking takes an audience's count past its cap. A spot counts for its own audience alone, until one span after its booking or until it's released. The count and the wait that are worked out for `SEEN` are exact.
- **Rights.** A command that's rejected changes nothing. Apart from `BREAK`, a player can only use `OPEN`, `END` and `SKIP`.
- **Saving.** A request gets no answer but filler or `ERR down` until its changes have been saved. Loading gives back the campaigns, breaks and caps as they were saved, if the store keeps what it's given.
- **Planning.** The planner goes by each campaign's true worth, even if the clock goes back. Any set that it finds can air, and it never panics unless it runs out of stack.

As the server runs, the store also checks every change, and refuses one that breaks the rule on holds, counts a showing that no break reported, or loses one.

## What's only tested
`stet test --scripts` tests these, in simulations and on the built server.

- Requests are parsed, callers are signed in, `OPEN` lists the right breaks, `STATUS` and `LIST` show the right counts, and the other replies are worded as above. `CAMPAIGN`, `REMOVE` and `SEEN` call the right functions, and a break's time of booking is the clock's.
- Replies come by their deadlines, and calls, reports and skips may come at once.
- A call gets spots if any can air, with the most valuable first. The planner and a finished search find the best set, and the 95% above holds in drawn markets.
- The sets of a draft and a search can air. If one couldn't, nothing would be held.
- A lineup that was sent stays held through crashes and power failures. One that nobody got is released, whatever fails short of a crash. A break can be ended, or a spot skipped, on a full disk.
- A panic costs only the requests that were being served. No mix of campaigns, breaks and audiences runs the server out of memory or keeps it from starting, and spots that no longer count toward a cap are forgotten.

Only slow/rush.stet, which that command doesn't run, tests 500 calls at once against the clock. AGENTS.md says how to run it, and has a map of the code. NOTES.md has the finer rules.
