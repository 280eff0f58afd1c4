# Notes

## Rules that must always hold
1. Tonnes deposited always equal tonnes remaining plus tonnes reclaimed.
2. A cut never takes ore that its digging method cannot yet reach.
3. Two shipments never claim the same ore.
4. A blend outside its limits cannot commit without a recorded exception.
5. What I commit is the blend that I tried. Trying or dropping a cut changes no pile, no record and
   nobody else's trial.
6. A deposit, a commit or a correction that was confirmed is never lost, and none is ever half done or
   applied twice.
7. A correction moves no other lot's ore, and erases nothing. Every grade that a lot has had, who gave
   it, and what each shipment was committed with can always be read back.
8. A shipment is judged on the grades that are current when it commits, and shows `offspec` whenever
   later assays give it a new breach.
9. A `DROP` takes out just one cut. Every other cut keeps the very ore that it took, and can still take
   it if it could before.
10. `ERR exists` means that what I sent is already saved.

## Other rules
### Lines and connections
- Names are 1 to 32 of `a-z`, `0-9`, `-` and `_`, and commands are upper case.
- A line's form is checked first. So an old assay whose reason has no letter or digit gets `ERR bad` if
  it's sent again, and not `ERR exists`.
- In a reason, a letter is one of Unicode's category L and a digit is one of Nd, so `½` or an emoji isn't
  enough.
- Reasons are compared as they're saved, so extra spaces don't make a conflict, but a capital does.
- A request that a bug or the limit on processor time stops is answered as if memory had run short.
- A trial is lost when its connection ends, as it does after an hour of silence, at a restart, or if a
  line takes over 30 seconds to arrive.
- Wrong tokens are slowed only from public addresses, so not on a private network or through a tunnel.

### Piles and lots
- A pile is never removed or resized, even when it's empty.
- A deposit's spare kilograms go to its last stations, and each station has to get at least one.
- A deposit's or an assay's four percentages can't add up to more than 100.
- An assay is never refused for what it does to a shipment, and may repeat the current grade.
- A withdrawn layer no longer counts towards a station's 250.
- A replacement may weigh the same as the old lot. It starts with no assays, and a `DEPOSIT` is never a
  repeat of it.
- `LOT` names whoever sent the `DEPOSIT` or the `REPLACE` that made the lot, however it has been
  corrected since.

### Cuts and trials
- A top cut has no limit on the slope that it leaves.
- A face cut rounds in favour of the upper layers, by under a kilogram each time.
- A cut's ore is different if it's of another lot, as after a replacement at the same weight, or if
  rounding moves even a kilogram. It's the same if its lot is assayed back to the grade that was tried.
- Two trials can both commit from one layer, if it has enough and each still gets just what it tried.
- `UNDO`, `DROP`, `ROLLBACK`, `SAVEPOINT` and `TRIAL` work on a stale trial, and show its ore as it was
  tried.
- `ROLLBACK` keeps its savepoint. A savepoint goes when a cut before it does, and setting one again
  moves it.
- When `DROP` makes the cuts again, one that would take different ore is still made, though it doesn't
  hold.
- `DROP` of a whole number that isn't a cut is `ERR missing`, however large. One with a sign is `ERR bad`.

### Ranking
- Tonnage only limits the size of the cuts that `RANK` offers, and breaks ties. Unlike `CUT`, it never
  goes past the aimed tonnage, so a trial that has its tonnage gets an empty list, even if it's out of
  grade.
- Ties in miss go to the smaller sum of all the grades' misses, then the larger cut, then pile, station,
  and top before face.
- Misses are compared to eleven decimals, and shown rounded up to two. So cuts that show the same miss
  may not be tied.

### Orders and commits
- A grade's limits need `low < aim < high`, except that `low` and `aim` may both be 0. Tonnage limits
  may be equal.
- A blend exactly on a limit is inside it. Limits are tested on the exact blend, though grades are
  shown rounded to four decimals.
- The wrong tonnage is outside the limits, so it needs an exception as a wrong grade does.
- Any controller may record an exception, with no second approver. It waives only the limits, and is
  refused for a blend that's within them.
- An empty trial can't commit.
- Once a shipment is committed, other trials for it can only `ABORT`.
