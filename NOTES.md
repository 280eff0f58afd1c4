# Notes

## Open questions
SPEC.md is a brief, so these were decided here. Each could be decided another way.

- **How far does a cut reach?** A top cut works at any station, straight down, with no limit on the
  slope that it leaves. A face cut works only at the first or last station that holds ore.
- **Does a trial reserve ore?** No. The first shipment to commit gets it.
- **What is "close to the target"?** The grade that is worst off decides. Tonnage only limits the
  size of the cuts that are offered, and breaks ties.
- **Who may record an exception?** Any controller who has signed in. There's no second approver.
- **Is the wrong tonnage outside the limits?** Yes, so it needs an exception as a wrong grade does.
- **How is a mistake corrected?** It isn't. A deposit, an order and a commit are all final.

## Rules that must always hold
1. Tonnes deposited always equal tonnes remaining plus tonnes reclaimed.
2. A cut never takes ore that its digging method cannot yet reach.
3. Two shipments never claim the same ore.
4. A blend outside its limits cannot commit without a recorded exception.
5. What I commit is the blend that I tried, and nothing that I only tried changes a pile.
6. A deposit or a commit that was confirmed is never lost, and none is ever half done.
