# Notes

## Open questions
**Is a resent assay a repeat if it was saved, before reasons needed a letter or digit, with none?** The
rule on repeats says `ERR exists`, and the rule on reasons says `ERR bad`. It gets `ERR bad`, since a
line's form is always checked first.

## Rules that must always hold
1. Tonnes deposited always equal tonnes remaining plus tonnes reclaimed.
2. A cut never takes ore that its digging method cannot yet reach.
3. Two shipments never claim the same ore.
4. A blend outside its limits cannot commit without a recorded exception.
5. What I commit is the blend that I tried, and nothing that I only tried changes a pile.
6. A deposit or a commit that was confirmed is never lost, and none is ever half done.
7. A correction erases nothing. Every grade that a lot has had, who gave it, and what each shipment
   was committed with can always be read back.
8. A shipment is judged on the grades that stand when it commits, and shows `offspec` whenever later
   assays give it a new breach.
9. A confirmed correction is never lost, half done or applied twice.
10. A `DROP` takes out just one cut, and every other cut keeps the very ore that it took.
11. A `DROP` changes no pile, no record and nobody else's trial.
12. `ERR exists` means that what I sent is already saved.
13. A replacement is saved whole and once, and moves no other lot's ore.
14. A `DROP` never costs another cut the ore that it could still take.

## Other rules
- A top cut has no limit on the slope that it leaves.
- A face cut rounds in favour of the upper layers, by under a kilogram each time.
- Tonnage only limits the size of the cuts that `RANK` offers, and breaks ties. It never goes past the
  aimed tonnage, so a trial that has its tonnage gets an empty list, even if it's out of grade.
- Rounding makes a trial stale, by even a kilogram.
- A pile is never removed or resized, even when it's empty. An order and a commit are final too.
- In a reason, a letter is one of Unicode's category L and a digit is one of Nd, so `½` or an emoji isn't
  enough.
- Any controller who has signed in may record an exception. There's no second approver.
- The wrong tonnage is outside the limits, so it needs an exception as a wrong grade does.
- A request that a bug or the limit on processor time stops is answered as if memory had run short.
- A trial is lost when its connection ends, as it does after an hour of silence, at a restart, or if a
  line takes over 30 seconds to arrive.
- A blend exactly on a limit is inside it. Limits are tested on the exact blend, though grades are
  shown rounded to four decimals.
- An exception is refused for a blend that's within its limits, and an empty trial can't commit.
- An exception waives only the limits, and never reach or another shipment's claim.
- A shipment is committed once. Other trials for it can then only `ABORT`, and until they do, their
  `STATIONS` and `LAYERS` are refused too.
- Two trials can both commit from one layer, if it has enough and each still gets just what it tried.
- `UNDO`, `DROP`, `ROLLBACK`, `SAVEPOINT` and `TRIAL` work on a stale trial, and show its ore as it was
  tried.
- When `DROP` makes the cuts again, one that would take different ore is still made, though it doesn't hold.
- `DROP` of a whole number that isn't a cut is `ERR missing`, however large. One with a sign is `ERR bad`.
- `ROLLBACK` keeps its savepoint. A savepoint goes when a cut before it does, and setting one again
  moves it.
- `CUT` allows a cut that passes the aimed tonnage.
- Ties in miss go to the smaller sum of all the grades' misses, then the larger cut, then pile, station,
  and top before face.
- Misses are compared to eleven decimals, and shown rounded up to two. So cuts that show the same miss
  may not be tied.
- A deposit's spare kilograms go to its last stations, and each station has to get at least one.
- A deposit's or an assay's four percentages can't add up to more than 100.
- Reasons are compared as they're saved, so extra spaces don't make a conflict, but a capital does.
- An assay is never refused for what it does to a shipment, and may repeat the current grade.
- A trial whose lot is assayed, and then assayed back to the grade that was tried, isn't stale.
- A trial doesn't prevent a withdrawal. A withdrawn layer no longer counts towards a station's 250.
- `LOT` names whoever made the deposit, however the lot has been corrected since.
- `SHIPMENT` is restated while any of its lots' grades differs, even if the changes cancel out.
- An excepted shipment is `offspec` only for a new breach, and not for its old one getting worse.
- A lot's weight can't be corrected once some of it has shipped.
- A replacement may weigh the same as the old lot, and a cut that took the old lot is stale even then.
  It starts with no assays, and `LOT` names whoever replaced it. A `DEPOSIT` is never a repeat of it.
- A grade's limits need `low < aim < high`, except that `low` and `aim` may both be 0. Tonnage limits
  may be equal.
- Wrong tokens are slowed only from public addresses, so not on a private network or through a tunnel.
- Names are 1 to 32 of `a-z`, `0-9`, `-` and `_`, and commands are upper case.
