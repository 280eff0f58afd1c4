// One lot's record: its deposit, and the corrections that have been added to it since.
import ./ore { Grade }
import ./reason { Reason }
import ./refusal { already_used, Refusal }
import ./signature { Signature }
import ./units { LotId, Tonnes }
import ./yard { Deposit }

pub const max_assays = 100

// Counts one lot's assays.
pub type AssayNumber = Int where 1 <= it <= max_assays

pub data Assay { grade: Grade, reason: Reason, signature: Signature }
pub data Withdrawal { reason: Reason, signature: Signature }

pub data Lot {
  deposit: Deposit,
  signature: Signature,
  assays: List<Assay> = [],  // oldest first
  withdrawal: Withdrawal? = none,
  replaces: LotId? = none,  // the lot that was withdrawn to make way for this one
}

pub fn Lot.current_grade(self) -> Grade { @assays.last()?.grade else @deposit.grade }

pub spec fn Lot.has_had(self, grade: Grade) -> Bool {
  grade == @deposit.grade or any assay in @assays { assay.grade == grade }
}

// What the lot counts for in its pile's deposited tonnes.
pub fn Lot.tonnes(self) -> Tonnes {
  if @withdrawal is none { @deposit.tonnes } else { 0 }
}

// Whether this has all that an earlier record had, so that nothing was erased or rewritten.
pub fn Lot.extends(self, earlier: Lot) -> Bool {
  if earlier.withdrawal is not none { return self == earlier }
  @deposit == earlier.deposit
    and @signature == earlier.signature
    and @replaces == earlier.replaces
    and @assays.first_items(earlier.assays.size) == earlier.assays
}

// A number can't be used twice, so it's safe to repeat an assay whose reply was lost.
pub fn Lot.add_assay(edit self, number: AssayNumber, assay: Assay) {
  claim succeeds == (old @withdrawal is none and number == old @assays.size + 1)
  claim if succeeds {
    @assays == old @assays + [assay] and @current_grade() == assay.grade
  }

  @check_not_withdrawn()
  if @assays.get(number - 1) is some(saved) {
    is_repeat = saved.grade == assay.grade and saved.reason == assay.reason
    fail already_used("lot {@deposit.lot} already has an assay {number}", is_repeat)
  }

  if number > @assays.size + 1 {
    fail Refusal(:missing, "lot {@deposit.lot} has no assay {@assays.size + 1} yet")
  }

  @assays.push(assay)
}

pub fn Lot.withdraw(edit self, withdrawal: Withdrawal) {
  @check_not_withdrawn()
  @withdrawal = withdrawal
}

fn Lot.check_not_withdrawn(self) {
  if @withdrawal is some(withdrawal) {
    fail Refusal(:withdrawn, "it was withdrawn {withdrawal.signature.describe()}")
  }
}
