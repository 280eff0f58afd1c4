# Notes

## Open questions
SPEC.md is a brief, so these were decided here. Each could be decided another way.

- **How far does a cut reach?** A top cut works at any station, straight down, with no limit on the
  slope that it leaves. A face cut works only at the first or last station that holds ore.
- **Does a trial reserve ore?** No. The first shipment to commit gets it.
- **What is "close to the target"?** The grade that is worst off decides. Tonnage only limits the
  size of the cuts that are offered, and breaks ties.
- **Should `RANK` go past the aimed tonnage?** It doesn't. So a trial that has its tonnage but is out
  of grade gets an empty list, even if one more cut within the tonnage limits would mend it.
- **Should rounding make a trial stale?** It does, by even a kilogram. Of two trials on one face of
  many layers, the later often has to `REFRESH` before it can commit.
- **Are 100 piles and 250 layers enough?** A pile is never removed or resized, even when it's empty.
  Face cuts thin layers and seldom finish them, so a station that's topped up as it's dug fills too.
- **Who may record an exception?** Any controller who has signed in. There's no second approver.
- **Is the wrong tonnage outside the limits?** Yes, so it needs an exception as a wrong grade does.
- **How is a mistake corrected?** It isn't. A deposit, an order and a commit are all final.

## Rules that must always hold
1. Tonnes deposited always equal tonnes remaining plus tonnes reclaimed.
2. A cut never takes ore that its digging method cannot yet reach.
3. Two shipments never claim the same ore.
4. A blend outside its limits cannot commit without a recorded exception.
5. What I commit is the blend that I tried, and nothing that I only tried changes a pile.
6. A deposit or a commit that was confirmed is never lost, and none is ever half done.

## Other rules
- A trial is lost when its connection ends, as it does after an hour of silence, at a restart, or if a
  line takes over 30 seconds to arrive.
- A blend exactly on a limit is inside it. Limits are tested on the exact blend, though grades are
  shown rounded to four decimals.
- An exception is refused for a blend that's within its limits, and an empty trial can't commit.
- An exception waives only the limits, and never reach or another shipment's claim.
- A shipment is committed once. Other trials for it can then only `ABORT`, and until they do, their
  `STATIONS` and `LAYERS` are refused too.
- Two trials can both commit from one layer, if it has enough and each still gets just what it tried.
- `UNDO`, `ROLLBACK`, `SAVEPOINT` and `TRIAL` work on a stale trial, and show its ore as it was tried.
- `ROLLBACK` keeps its savepoint. A savepoint goes when a cut before it does, and setting one again
  moves it.
- `CUT` allows a cut that passes the aimed tonnage.
- Ties in miss go to the smaller sum of all the grades' misses, then the larger cut, then pile, station,
  and top before face.
- Misses are compared to eleven decimals, and shown rounded up to two. So cuts that show the same miss
  may not be tied.
- A deposit's spare kilograms go to its last stations, and each station has to get at least one.
- A deposit's four percentages can't add up to more than 100.
- A grade's limits need `low < aim < high`, except that `low` and `aim` may both be 0. Tonnage limits
  may be equal.
- Wrong tokens are slowed only from public addresses, so not on a private network or through a tunnel.
- Names are 1 to 32 of `a-z`, `0-9`, `-` and `_`, and commands are upper case.
