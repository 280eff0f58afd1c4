# Ore Stockpile Reclaim Trials

Iron ore is stacked in layers of differing quality, so where a machine digs decides what the customer
gets. This TCP server lets a yard's controllers plan that digging. They record deposits, try a sequence
of cuts for a shipment, see the blend as it builds, and commit the sequence that they like. When a late
assay comes, they enter it and see which shipments it touches.

## Planning a shipment
Build the server, and start it with a token for one controller, Ann:

    stet build
    TOKEN=$(python3 -c 'import secrets; print(secrets.token_hex(16))')
    echo "LOGIN $TOKEN"
    CONTROLLERS="ann:$TOKEN" tmp/main --listen 127.0.0.1:7400 --data data

`CONTROLLERS` lists `name:token` pairs, with commas between them. The protocol is plain text with no
encryption, so use a trusted network or a tunnel.

In another terminal, connect with any line client, such as `nc 127.0.0.1 7400`, and begin with the
`LOGIN` line that was printed. Below, `>` marks what Ann types. She lays rich ore over lean, finds that
digging from the top gives too much iron, goes back, and asks for a better cut.

    > LOGIN $TOKEN
    OK ann
    > PILE north 3
    OK
    > DEPOSIT 1 north 1 3 3000 fe=60 sio2=6 al2o3=3 p=0.1
    OK
    > DEPOSIT 2 north 1 2 2000 fe=64 sio2=2 al2o3=1 p=0.06
    OK
    > ORDER cape tonnes=950/1000/1050 fe=61.5/62/63 sio2=0/4/4.5
    OK
    > BEGIN cape
    OK
    > CUT face north 2 500
    ERR buried there is ore on both sides of station 2
    > CUT top north 2 500
    OK cuts=1 tonnes=500.000 fe=64.0000 sio2=2.0000 al2o3=1.0000 p=0.0600 breaches=tonnes-low,fe-high
    > SAVEPOINT half
    OK cuts=1 tonnes=500.000 fe=64.0000 sio2=2.0000 al2o3=1.0000 p=0.0600 breaches=tonnes-low,fe-high
    > CUT top north 1 500
    OK cuts=2 tonnes=1000.000 fe=64.0000 sio2=2.0000 al2o3=1.0000 p=0.0600 breaches=fe-high
    > COMMIT
    ERR limits fe-high needs COMMIT EXCEPT reason
    > ROLLBACK half
    OK cuts=1 tonnes=500.000 fe=64.0000 sio2=2.0000 al2o3=1.0000 p=0.0600 breaches=tonnes-low,fe-high
    > RANK 500 3
    LIST 3
    top north 3 500.000 miss=0.00 tonnes=1000.000 fe=62.0000 sio2=4.0000 al2o3=2.0000 p=0.0800 breaches=none
    face north 3 500.000 miss=0.00 tonnes=1000.000 fe=62.0000 sio2=4.0000 al2o3=2.0000 p=0.0800 breaches=none
    face north 1 500.000 miss=100.00 tonnes=1000.000 fe=63.0000 sio2=3.0000 al2o3=1.5000 p=0.0700 breaches=none
    > CUT face north 3 500
    OK cuts=2 tonnes=1000.000 fe=62.0000 sio2=4.0000 al2o3=2.0000 p=0.0800 breaches=none
    > COMMIT
    OK cuts=2 tonnes=1000.000 fe=62.0000 sio2=4.0000 al2o3=2.0000 p=0.0800 breaches=none
    > PILES
    LIST 1
    north stations=3 deposited=5000.000 remaining=4000.000 reclaimed=1000.000

## How the yard works
A pile is a row of numbered *stations*. A deposit is a numbered *lot*, which adds a layer to each
station that it covers. Its *grade* is its percentages of iron, silica, alumina and phosphorus. A **top**
cut digs down at any station, a layer at a time. A **face** cut takes the same fraction of every layer,
and only reaches a station with no ore on one side of it.

An order gives a shipment an aim and limits, for its tonnage and its grades. A blend's *miss* is how far
its worst grade is from the aim, as a percentage of the way to that grade's limit. So 0 is on the aim,
and over 100 is out of limits. Each limit that a blend is outside is a *breach*, and a blend that has one
needs an *exception* to commit. Orders and commits are final.

A *trial* is the cuts that are being tried for a shipment. It belongs to one connection and reserves
nothing, so it never stops another write. If a deposit, a commit or a correction changes the ore or the
grades that its cuts would take, it's *stale*, and can't go on until you `REFRESH` it, go back or `DROP`
the stale cuts.

### Correcting a lot
- An *assay* gives a lot a new grade, which its ore in the yard has at once. A lot's *current* grade is
  that of its last assay, or else of its deposit.
- A *withdrawal* takes all of a lot's layers back, even buried ones.
- A *replacement* mends a wrong weight. It withdraws the old lot, and lays a new one with the same pile,
  stations and current grade just where the old one lay. A wrong pile or wrong stations can't be mended
  in place, since a lot that's withdrawn and deposited again lies on top.

Once some of a lot has shipped, it can be assayed, but not withdrawn or replaced. A committed shipment
keeps its record, and its *restated* blend is the same ore at the current grades. It's *offspec* while
that has a breach that the committed blend didn't have.

## The protocol
A request is one line of words. The reply is `OK …`, or `LIST n` and then n lines, or
`ERR code explanation`. src/refusal.stet lists the codes for a refused request, which changes nothing.

| Command | What it does |
|-|-|
| `LOGIN token` | Has to be the first line |
| `PILE name stations` | Adds an empty pile |
| `DEPOSIT lot pile first last tonnes fe=% sio2=% al2o3=% p=%` | Spreads a lot evenly over stations `first` through `last` |
| `ASSAY lot n fe=% sio2=% al2o3=% p=% reason` | Gives a lot a new grade. `n` counts that lot's assays from 1, and can't repeat or skip |
| `WITHDRAW lot reason` | Takes back a deposit. The lot's number stays used, and it can't be corrected again |
| `REPLACE old new tonnes reason` | Withdraws lot `old`, and spreads lot `new` evenly in its place, even at a full station. The first line of the new lot's `HISTORY` ends with `replaces=old` |
| `ORDER shipment tonnes=low/aim/high fe=low/aim/high …` | Adds a shipment, with limits on one or more of the four analytes |
| `BEGIN shipment`, `ABORT` | Starts or drops a trial |
| `CUT top\|face pile station tonnes` | Tries a cut, and gives the running blend |
| `BLEND`, `TRIAL` | The running blend, or the cuts so far |
| `RANK tonnes [count]` | The best 10 (or `count`) reachable cuts of up to that size, by least miss. A line's first four words are what `CUT` takes |
| `SAVEPOINT name`, `ROLLBACK name`, `UNDO` | Marks a place, returns to it, or takes back one cut |
| `DROP n` | Takes out cut `n`, as `TRIAL` numbers them, and gives the running blend. The others keep their ore |
| `REFRESH` | Tries the cuts afresh, and drops them from the first that can't be made |
| `COMMIT [EXCEPT reason]` | Takes the ore for good. A blend outside its limits needs the reason |
| `PILES`, `LOT lot` | Each pile's committed totals, or one deposit's record at its current grade, which ends with `withdrawn` if it was |
| `HISTORY lot` | Its deposit, assays and any withdrawal, oldest first, with who and when |
| `TRACE lot [after]` | The committed shipments that took its ore, 100 at a time, with the tonnes that each `took` and its restated blend |
| `STATIONS pile`, `LAYERS pile station` | What's there, with your trial's cuts made. The top layer is first |
| `SHIPMENTS [after]`, `SHIPMENT shipment` | Each one's status and any `offspec`, 100 at a time, or one's limits, blend and exception, and its `restated` blend if one of its lots' grades has changed |
| `CUTS shipment`, `SOURCES shipment cut` | A committed shipment's cuts, or the lots that one of them took |

A reason needs a letter or digit that shows, in any script.

Tonnes and percentages have up to three decimals. There can be 100 piles of 100 stations, 250 layers
at a station, 100 assays of a lot, and 1,000 cuts and 1,000 savepoints in a trial. A lot, a cut or an
order can be ten million tonnes, and a line 1,024 bytes.

Every record is saved on disk and also kept in memory. Older data opens as it is, whatever its reasons,
but an older server won't start on data that has a correction which it doesn't know.

### Sending a write again
If the disk fails or memory runs short, the code is `down` (that request wasn't saved) or `unsure`. A
write can't take effect twice, so it's safe to send one again after `unsure` or a lost reply.

A repeat of a `PILE`, `DEPOSIT`, `ASSAY`, `REPLACE` or `ORDER` that was saved is `ERR exists`, whoever
sends it, and anything else with that name or number is `ERR conflict`. Numbers compare by value. Reasons
count, and so does the order of an order's limits. Any assay of a withdrawn lot is `ERR withdrawn`.

### When a cut can be dropped
Dropping a cut never makes a trial stale, and has one rule whether or not it's stale already. The cuts
are made in order on the yard as it now is, passing over any that can't be made. A cut *holds* if it takes
the same tonnes of the same lots as when it was tried, whatever their grades.

If another cut that holds would stop holding, as when the dropped one uncovered its layer or opened its
face, the `DROP` is refused with `ERR buried`. That names the first such cut, so you can drop it first. A
later face cut at the same station usually stops a `DROP` too, since even a kilogram of rounding counts.

### When memory is short
The limit is `STET_MEMORY`, as in `STET_MEMORY=2G`, or else the machine's memory. The server takes one
connection for each 32 MB of it. When records and trials fill 75%, a write that adds data is `ERR down`,
and from 78% so are `CUT`, `SAVEPOINT` and `REFRESH`. Any request that hasn't room for its work is
`ERR down` too, or `ERR unsure` if it's a write that may have been saved. Its trial stays as it was. Even
`UNDO` needs room to copy the trial, but `ABORT` doesn't, and frees it.

The shortage that can't be answered is a server that's started with too low a limit for the records that
it already has. If they fill more than about 84% of it, a connection may end with no reply, and from
about 93% none is served. The log gives both sizes at startup. Keep the records under half of the limit.

## What's proved
The four promises of SPEC.md are proved of every saved change, even one that a command added later makes
(src/state.stet, src/ledger.stet).

1. **Tonnes deposited always equal tonnes remaining plus tonnes reclaimed.** That holds at every station,
   and the yard's totals move by just the weight that's deposited, withdrawn or shipped.
2. **A cut never takes ore that its digging method cannot yet reach.** A shipment's cuts were each in
   reach when their turn came. A face cut needs one side clear of ore, and takes the same fraction of each
   layer, to within a kilogram. A top cut takes nothing from a layer until all above it is gone.
3. **Two shipments never claim the same ore.** At each station, what's left of a lot plus what has shipped
   equals what was laid there. A withdrawn lot has no ore anywhere.
4. **A blend outside its limits cannot commit without a recorded exception.** The blend that's judged and
   saved is the weighted average of the ore that was dug, at its current grades. A later assay can still
   put the restated blend outside the limits.

### Where the proofs stop
Each rule is proved of the function that does the job. Reading a request, passing that function the
right values, and rounding and writing the reply are only tested. So is keeping the four grades apart.
The proofs trust the store library, and assume that only this server has written the data, so they aren't
checked again when it's opened. Where a request is said to be accepted, that supposes that there's memory
for it and that the disk works.

### What else is proved
**Every saved change keeps the records and the ore in step.** No ore moves without a deposit, a commit,
a withdrawal or a replacement, and the layers that stay keep their order. A commit takes just the ore of
its cuts. A new lot is spread evenly over just its stations, and lies on top, unless it replaces an old
lot. Then the old one is withdrawn in the same change, and the new one has its pile, stations, current
grade and place. A correction touches only its own lot's layers, and an assay only their grade. Ore in
the yard has its lot's current grade. A shipment's limits, and a committed shipment and its cuts, never
change. A lot's record is only added to, and not once it's withdrawn.

**What's saved is what was asked for.** No request runs until the library has accepted the connection's
token. Only a request that asks for a write makes one, so trying or dropping cuts changes no pile or
record. An order's limits and each correction are saved as they were sent. A commit saves the session's
own trial, with the very ore that was tried, and has an exception only if the controller gave one, with
their reason.

**Good writes are accepted.** A deposit with an unused number is accepted whenever its stations are in the
pile, have room and each get a kilogram. A lot that isn't withdrawn accepts an assay exactly when it has
the next number, up to 100, and a withdrawal exactly when none of its ore has shipped. An open shipment
accepts any trial that isn't stale and is within its limits. A write is refused as `exists` exactly when
that same request is on record, except that a withdrawal, a commit and an assay of a withdrawn lot never
are.

**Trials follow the yard.** A trial is stale exactly when one of its cuts can't be made or would take
different ore. One that isn't stale or full accepts a cut exactly when its station is in the pile, is in
reach and has enough. Refreshing keeps the cuts before the first that can't be made, and undoing takes
back just the last. Once a shipment is committed, other trials for it give no blend, ranking or view of a
pile.

**A `DROP` costs only its own cut.** It's accepted exactly when the trial has that cut, and every other
cut that holds would still hold. The others keep their order and their ore, and the trial isn't made
stale. A refused one changes nothing.

**The ranking is complete and in order.** Until a trial has the tonnage that's aimed for, the ranking has
a cut for each station and method that can give one, and none that's out of reach. Each has the blend that
it would really give, and none comes before one with a smaller miss. A miss is right to eleven decimals,
and is over 100 exactly when one of the grades is out of limits.

**Restatements are right.** A restated blend is the weighted average of the shipment's ore at the current
grades. A shipment counts as restated exactly when one of those differs from the grade that it was
committed with, even if the changes cancel out. It's offspec exactly when the restated blend is beyond a
limit that the committed blend wasn't beyond.

### What's also checked on every save
A change isn't saved unless each station gains only what a new lot lays there, and loses only what is
shipped or withdrawn, and only an assay changes a grade (src/audit.stet). The yard's totals have to add up
too, and no lot, order or commit may be erased or rewritten. A write can't be built with a reason that has
no visible letter or digit.

## What's only tested
- In a trial, tests cover which savepoints stay, which cut a refused `DROP` names, and that a `DROP`
  leaves other controllers' trials alone. They also cover how the ranking breaks ties, and that it shows
  just its first `count`.
- For writes, they cover who is recorded as signing, when a refusal is `conflict`, when a `REPLACE` is
  accepted, and the order of its refusals.
- For queries, they cover the totals that `PILES` adds up, which shipments `TRACE` finds, and what it says
  they took.

Most of those answers are compared with a kilogram-by-kilogram model of two piles (src/model.tests).

Simulated races, crashes and disk faults test that a confirmed write is kept, and that none is half done
or applied twice (src/scenes/). Another test checks that a token isn't sent back, logged or saved.

Four scripts try the built server, and slow/ runs the first three at larger sizes:
- test/size_limits.py tries it at its limits, where `DROP` and `REPLACE` have to answer within a second.
- test/year.py checks that corrections and looking back are as quick on a year's records.
- test/memory.py checks that a server whose memory is full answers every request, and keeps its trials.
- test/old_data.py opens and corrects the data of earlier versions.

To check everything but slow/, run `stet prove --thorough` and `stet test --thorough --scripts`.
