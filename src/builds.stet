// The ways in which a real ramp may differ from its design.
//
// A build is one landing of both holes, with one strength of push. All of a ramp's struts are off
// alike.
import ./catalog { Strength, Strut }
import ./job { Job }

pub spec fn is_strength(job: Job, strut: Strut, strength: Int) -> Bool {
  tolerance = strut.tolerance_pct else 0
  100 - tolerance - job.gas_loss_pct <= strength <= 100 + tolerance
}

pub fn weakest(job: Job, strut: Strut) -> Strength { 100 - strut.tolerance() - job.gas_loss_pct }
pub fn strongest(strut: Strut) -> Strength { 100 + strut.tolerance() }
