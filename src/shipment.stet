// One shipment's record, and the rule for committing a blend to it.
import server/store
import ./ore { Blend }
import ./reason { Reason }
import ./refusal { Refusal }
import ./signature { Signature }
import ./target { Target }
import ./units { Tonnes }

// What was committed. An exception is recorded in the name of whoever signed it.
pub data Load { blend: Blend, exception: Reason?, signature: Signature }

pub type Shipment { pub readonly target: Target, pub readonly load: Load? = none }
  // No blend is committed outside its limits without a recorded exception.
  claim if @load is some(load) { @target.is_met_by(load.blend) or load.exception is not none }
  // The limits never move, and a commit is final.
  claim every method {
    @target == old @target and (old @load is none or @load == old @load)
  }

pub Shipment is store.Row

pub fn Shipment.new(take target: Target) -> Shipment { Shipment { target } }

pub fn Shipment.tonnes(self) -> Tonnes { @load?.blend.tonnes else 0 }

pub fn Shipment.status(self) -> Str {
  load = @load else return "open"
  if load.exception is none { "committed" } else { "excepted" }
}

pub fn Shipment.check_open(self) {
  if @load is some(load) {
    fail Refusal(:committed, "it was committed {load.signature.describe()}")
  }
}

pub fn Shipment.commit(edit self, load: Load) {
  // An open shipment takes any ore within its limits, and other ore only with an exception.
  claim succeeds
    == (old @load is none
      and load.blend.tonnes > 0
      and @target.is_met_by(load.blend) == (load.exception is none))
  claim if succeeds { @load == load }

  @check_open()
  if load.blend.tonnes <= 0 { fail Refusal(:empty, "the trial has no cuts") }
  breaches = @target.breaches(load.blend)
  if not breaches.is_empty() and load.exception is none {
    fail Refusal(:limits, "{target.describe_breaches(breaches)} needs COMMIT EXCEPT reason")
  }

  // Otherwise a client could send a reason with every commit, and never look at the blend.
  if breaches.is_empty() and load.exception is not none {
    fail Refusal(:needless, "the blend is within its limits")
  }

  @load = load
}
