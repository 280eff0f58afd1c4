# Reviews

## 2027-01-07, after `DROP` was added (ccd52ca)
**No bug was found.** But two gaps that NOTES.md names can hurt a controller, and both fall short of
the `DROP` ticket.

### For the owner to decide
Here `LEAN` stands for `fe=60 sio2=6 al2o3=3 p=0.1`, and `RICH` for `fe=64 sio2=2 al2o3=1 p=0.06`.
Each case starts on a fresh server.

**1. Should a kilogram of rounding stop a `DROP`?** Today it does.

    PILE n 1
    DEPOSIT 1 n 1 1 2000 LEAN
    DEPOSIT 2 n 1 1 1000 RICH
    ORDER c tonnes=100/1000/2000 fe=61/62/64
    BEGIN c
    CUT face n 1 1000
    CUT face n 1 1000
    DROP 1

The ticket asks for `OK cuts=1 tonnes=1000.000 …`. The reply is `ERR buried cut 2 can't take the same
ore without cut 1`. NOTES.md defends such refusals by the rule on reach, but nothing is buried here:
the face is open, and cut 2's ore is still within a kilogram of an even slice.
- It's the usual case. At a station of 30 layers, 165 of 200 random pairs of face cuts were refused.
- With the refusals for real reach, most of a ship's cuts can't be dropped alone. In one trial of 50
  cuts, each the first that `RANK 3000` offered on four piles of 20 stations and 30 layers, 44 were
  refused. Dropping the named cuts first cost about 7 more cuts each time, and at worst 15.
- The same rounding makes a trial stale when another shipment commits a face cut at its station, even
  with plenty left for both. `REFRESH` mends that.

**2. Should a stale trial lose a cut that a later one needs, with no warning?** Today it does.

    PILE m 3
    DEPOSIT 3 m 1 1 100 LEAN
    DEPOSIT 4 m 2 3 2000 RICH
    ORDER c tonnes=100/1000/2000 fe=61/62/64
    BEGIN c
    CUT top m 1 100
    CUT face m 2 100
    CUT top m 3 50
    ASSAY 3 1 fe=50 sio2=6 al2o3=3 p=0.1 lab
    DROP 1

Cut 1 was the only stale one, so the ticket says that the trial goes on with no `REFRESH`. The reply is
`OK cuts=2 tonnes=150.000 … breaches=none`, but `BLEND` is then `ERR stale`, since cut 1 had opened the
next one's face. `REFRESH` gives `OK dropped=2 cuts=0`, so even the unrelated top cut has to be typed
again. Before the assay, the same `DROP` is refused and names the cut that needs it. A late assay is
the ticket's main reason for `DROP`. No wrong ore can be committed this way.

### What was tried, all on the built server
- 149,000 random requests from three controllers, with restarts, against a separate model in exact
  fractions. Blends, rankings and their ties, savepoints, drops, corrections, restatements, traces and
  refusal codes all agreed.
- Odd numbers, odd text in reasons, long lines, half a line before a close, and lines sent in a batch.
- Strangers: wrong tokens, HTTP, and 2,000 idle connections. None got in or ended a controller's trial.
- Eight writers at once, through twelve kills and stops. None of 102,000 confirmed writes was lost.
- A data file cut short, changed by a bit, emptied or removed, and a second server on the same data:
  each start is refused. A file replaced while in use gives `ERR down`. A linked folder works.
- A million layers, with a trial of 1,000 cuts through 250 layers each, at about as many stations.
  Dropping, refreshing, committing and tracing each took about a tenth of a second or less.

Not tried: a full disk, the hour's idle limit, and the slowing of wrong tokens from public addresses.

## 2027-01-07, a second look, where the first didn't (24fc7b2)
**One bug was found,** and it needs a server whose memory is nearly full. No wrong blend or lost record
was seen. The two questions above are still open. `LEAN` and `RICH` are as above.

### Bug: when memory is short, a request can end the connection and lose the trial
Start a fresh server with `STET_MEMORY=128M`, and let `G` be `fe=62 sio2=4 al2o3=2 p=0.1`.

    ORDER c tonnes=1/10000000/10000000 fe=61/62/63
    PILE p0 100
    DEPOSIT 0 p0 1 100 10000 G     250 lots to a pile, then p1 and so on, until `ERR down` (about 17,700)
    BEGIN c
    CUT top p0 1 24999             one at each station of p0, p1 and p2, so 300 in all
    COMMIT
    SHIPMENTS                      on a new connection

**The right answer** to each is its usual reply, or `ERR down` with the trial kept. README.md says "If the
disk fails or memory runs short, the code is `down` … or `unsure`".

**The program** resets the connection with no reply, and any trial on it is gone. Only the server's log
says why: `task stopped: Memory`. Which request it hits varies:
- In four runs of just these lines, it was `SHIPMENTS` each time. After a restart, that worked.
- With other trials on data filled the same way, it was `RANK 100 1` after just 50 cuts, `COMMIT` after
  100, the 167th `CUT`, and `DROP 1` after 1,000.
- With `STET_MEMORY=1G` and memory filled by assays, `COMMIT` gave `ERR down` for 50 and 300 cuts of 200
  layers, but `COMMIT EXCEPT x` was reset for 1,000.

A real server can get there, since every record stays in memory. A shipment of 50 cuts through 250
layers takes about 650 KB, so a year of those is about 650 MB.

### For the owner to decide
**1. Should a mistyped deposit that's buried be mendable in its place?** Today it isn't.

    PILE n 1
    DEPOSIT 1 n 1 1 10000 LEAN
    DEPOSIT 2 n 1 1 1000 RICH
    WITHDRAW 1 meant 1000
    DEPOSIT 3 n 1 1 1000 LEAN
    ORDER c tonnes=400/500/600 fe=59/60/61
    BEGIN c
    CUT top n 1 500
    COMMIT

This commits at `fe=60.0000 … breaches=none`, but in the real pile the rich ore is on top, and the ship
gets 64. Each command does what its ticket says. To keep the order, the controller has to withdraw every
lot above it too, and enter them again under new numbers. Nothing tells them so, and it can't be done
once one of those lots has shipped.

**2. Should a different assay with a used number get its own refusal?** NOTES.md names this gap. If Ann
sends `ASSAY 3 1 LEAN lab` and Bo then sends `ASSAY 3 1 RICH umpire`, Bo gets `ERR exists lot 3 already
has an assay 1`. That's word for word what a harmless repeat gets. So a client that resends after a lost
reply takes Bo's grade for saved, unless it reads `HISTORY`.

**3. Should a reason that shows as nothing count?** `COMMIT EXCEPT` followed by just U+3164, a blank
filler, records an exception whose reason looks empty. An assay takes that too, and U+2800 or a soft
hyphen. Who signed is still recorded.

### What was tried, all on the built server
- A full or failing disk, by a file size limit and by injected errors in writes and syncs. Replies were
  `down` or `unsure`, the trial was kept, and sending the write again later saved it once.
- A slow sync, with a repeat or a rival commit from a second connection. Nobody saw an unsaved write, or
  got `ERR exists` or `ERR committed` for one.
- Twelve kills while the log was being rewritten. No confirmed deposit was lost.
- 24 of the largest trials, dropping, ranking and committing at once in 1 GB. All took about a second.
  The server takes one connection for each 32 MB of its memory limit, so 32 there.
- Ten years' records, as 10,000 shipments of 50 cuts through 250 layers. The slowest `TRACE` took 1.1 s
  and a restart 21 s, with 6.5 GB in use.
- The largest blend (ten billion tonnes), miss and lot number, and paging through 368 shipments whose
  names begin with each other's.
- 200,000 requests with random damage, lines of just 1,024 and 1,025 bytes, a half-closed connection, a
  client that never reads, and odd `CONTROLLERS` lists.
- The hour's idle limit and the 30 seconds for a line, which work as NOTES.md says.

Not tried: the slowing of wrong tokens from public addresses, backups, and a real power cut.
