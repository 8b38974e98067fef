// An auditor that follows one log, and only moves to a head that extends the one that it holds.

pub module

must only panic explicitly

import ./absence { Proof, Refusal, Verdict, Window }
import ./growth { GrowthProof, GrowthRefusal }
import ./heads { BadSignature, Checked, Head, PublicKey, SignedHead }

// To carry on after a restart, save `signed` and pass it to `new`. An Auditor has no format of its
// own, since reading one would skip the signature check.
pub type Auditor { key: PublicKey, pub readonly signed: SignedHead, checked: Checked<Head> }

pub fn Auditor.new(take key: PublicKey, take signed: SignedHead) -> Auditor fails BadSignature
    uses nothing {
  checked = heads.check_signature(signed, key)
  Auditor { key, signed, checked }
}

// Moves to this head if its signature passes, and then its growth. A refusal changes nothing.
pub fn Auditor.follow(edit self, take signed: SignedHead, proof: GrowthProof)
    fails BadSignature | GrowthRefusal uses nothing {
  checked = heads.check_signature(signed, @key)
  growth.check_growth(@checked, checked, proof)
  @signed = signed
  @checked = checked
}

// Checks a window's proof against the head that the auditor holds.
pub fn Auditor.check_proof(self, window: Window, proof: Proof) -> Verdict fails Refusal
    uses nothing {
  absence.check_proof(@checked, window, proof)
}
