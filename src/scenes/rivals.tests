// The opening that many scenes share, in which Ann and Bo want the same ore.
import ./client { accepts }

// Ann and Bo each have a trial of the pile's only 200 tonnes, for the shipments given.
pub fn begin_rival_trials(anns: Str, bos: Str) {
  accepts([
    "PILE north 2",
    "DEPOSIT 1 north 1 2 200 fe=62 sio2=4 al2o3=2 p=0.1",
    "ORDER cape tonnes=200/200/200 fe=61/62/63",
    "ORDER dock tonnes=200/200/200 fe=61/62/63",
  ])

  for (controller, shipment) in [("ann", anns), ("bo", bos)] {
    accepts(["BEGIN {shipment}", "CUT top north 1 100", "CUT face north 2 100"], controller)
  }
}

// What PILES says before and after either of them commits.
pub const untouched = "LIST 1\nnorth stations=2 deposited=200.000 remaining=200.000 reclaimed=0.000"
pub const emptied = "LIST 1\nnorth stations=2 deposited=200.000 remaining=0.000 reclaimed=200.000"

// This puts their ore outside the limits of both shipments.
pub const late_assay = "ASSAY 1 1 fe=60 sio2=4 al2o3=2 p=0.1 lab"
