# Reviews

## 2027-01-07, after `DROP` was added (ccd52ca)
**No bug was found.** But two gaps that NOTES.md names can hurt a controller, and both fall short of
the `DROP` ticket.

### For the owner to decide
Here `LEAN` stands for `fe=60 sio2=6 al2o3=3 p=0.1`, and `RICH` for `fe=64 sio2=2 al2o3=1 p=0.06`.
Each case starts on a fresh server.

**1. Should a kilogram of rounding stop a `DROP`?** Today it does.

    PILE n 1
    DEPOSIT 1 n 1 1 2000 LEAN
    DEPOSIT 2 n 1 1 1000 RICH
    ORDER c tonnes=100/1000/2000 fe=61/62/64
    BEGIN c
    CUT face n 1 1000
    CUT face n 1 1000
    DROP 1

The ticket asks for `OK cuts=1 tonnes=1000.000 …`. The reply is `ERR buried cut 2 can't take the same
ore without cut 1`. NOTES.md defends such refusals by the rule on reach, but nothing is buried here:
the face is open, and cut 2's ore is still within a kilogram of an even slice.
- It's the usual case. At a station of 30 layers, 165 of 200 random pairs of face cuts were refused.
- With the refusals for real reach, most of a ship's cuts can't be dropped alone. In one trial of 50
  cuts, each the first that `RANK 3000` offered on four piles of 20 stations and 30 layers, 44 were
  refused. Dropping the named cuts first cost about 7 more cuts each time, and at worst 15.
- The same rounding makes a trial stale when another shipment commits a face cut at its station, even
  with plenty left for both. `REFRESH` mends that.

**2. Should a stale trial lose a cut that a later one needs, with no warning?** Today it does.

    PILE m 3
    DEPOSIT 3 m 1 1 100 LEAN
    DEPOSIT 4 m 2 3 2000 RICH
    ORDER c tonnes=100/1000/2000 fe=61/62/64
    BEGIN c
    CUT top m 1 100
    CUT face m 2 100
    CUT top m 3 50
    ASSAY 3 1 fe=50 sio2=6 al2o3=3 p=0.1 lab
    DROP 1

Cut 1 was the only stale one, so the ticket says that the trial goes on with no `REFRESH`. The reply is
`OK cuts=2 tonnes=150.000 … breaches=none`, but `BLEND` is then `ERR stale`, since cut 1 had opened the
next one's face. `REFRESH` gives `OK dropped=2 cuts=0`, so even the unrelated top cut has to be typed
again. Before the assay, the same `DROP` is refused and names the cut that needs it. A late assay is
the ticket's main reason for `DROP`. No wrong ore can be committed this way.

### What was tried, all on the built server
- 149,000 random requests from three controllers, with restarts, against a separate model in exact
  fractions. Blends, rankings and their ties, savepoints, drops, corrections, restatements, traces and
  refusal codes all agreed.
- Odd numbers, odd text in reasons, long lines, half a line before a close, and lines sent in a batch.
- Strangers: wrong tokens, HTTP, and 2,000 idle connections. None got in or ended a controller's trial.
- Eight writers at once, through twelve kills and stops. None of 102,000 confirmed writes was lost.
- A data file cut short, changed by a bit, emptied or removed, and a second server on the same data:
  each start is refused. A file replaced while in use gives `ERR down`. A linked folder works.
- A million layers, with a trial of 1,000 cuts through 250 layers each, at about as many stations.
  Dropping, refreshing, committing and tracing each took about a tenth of a second or less.

Not tried: a full disk, the hour's idle limit, and the slowing of wrong tokens from public addresses.
