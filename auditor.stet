// An auditor that follows one log, and only moves to a head that extends the one that it holds.

pub module

must only panic explicitly

import ./absence { Proof, Refusal, Verdict, Window }
import ./growth { GrowthProof, GrowthRefusal }
import ./heads { BadSignature, Checked, Head, PublicKey, SignedHead }

// To carry on after a restart, save `signed` and pass it to `new`. An Auditor has no format of its
// own, since reading one would skip the signature check.
pub type Auditor {
  key: PublicKey,
  pub readonly signed: SignedHead,
  checked: Checked<Head>,
  previous: Checked<Head>?,

  // The growth proof from `previous` to the held head. The laws need it to show that a window proof
  // for the previous head hides nothing under the held one. No code does, so a build leaves it out.
  // Until there's a previous head, nothing reads it, and the default only fills the field.
  link: ProofOnly<GrowthProof> = proof_only(GrowthProof { nodes: [] }),
}
  claim @key.verifies(@signed.head.bytes_to_sign(), @signed.signature)
  claim heads.head_of(@checked) == @signed.head
  claim if @previous_head() is some(head) {
    head.size < @signed.head.size and growth.is_valid(@link, head, @signed.head)
  }
  claim every method { identical(@key, old @key) }
  claim every method {
    @signed == old @signed
      or any proof: GrowthProof { growth.is_valid(proof, (old @signed).head, @signed.head) }
  }

// The head that the auditor held before its last move to a larger one.
pub spec fn Auditor.previous_head(self) -> Head? { heads.head_of(try @previous) }

// The proof that it was given for that move.
pub spec fn Auditor.previous_link(self) -> GrowthProof { @link }

pub fn Auditor.new(take key: PublicKey, take signed: SignedHead) -> Auditor fails BadSignature
    uses nothing {
  claim never panics
  claim terminates
  claim succeeds == (old key).verifies((old signed).head.bytes_to_sign(), (old signed).signature)
  claim if succeeds {
    identical(result.key, old key)
      and result.signed == old signed
      and result.previous_head() is none
  }

  checked = heads.check_signature(signed, key)
  Auditor { key, signed, checked, previous: none }
}

// Moves to this head if its signature passes, and then its growth. A refusal changes nothing.
pub fn Auditor.follow(edit self, take signed: SignedHead, proof: GrowthProof)
    fails BadSignature | GrowthRefusal uses nothing {
  spec offered = old signed
  spec held = (old @signed).head
  spec is_signed = (old @key).verifies(offered.head.bytes_to_sign(), offered.signature)

  claim never panics
  claim terminates
  claim (fails BadSignature) == not is_signed
  claim succeeds == (is_signed and growth.is_valid(proof, held, offered.head))
  claim if fails GrowthRefusal(refusal) { refusal == growth.refusal_of(proof, held, offered.head) }
  claim if succeeds { @signed == offered } else { identical(self, old self) }
  claim if succeeds {
    @previous_head()
      == if offered.head.size > held.size { held } else { (old self).previous_head() }
  }

  checked = heads.check_signature(signed, @key)
  growth.check_growth(@checked, checked, proof)
  if signed.head.size > @signed.head.size {
    @previous = @checked
    @link = proof_only(proof)
  }

  @signed = signed
  @checked = checked
}

// Checks a window's proof against the head that the auditor holds, and then against its previous
// head. A proof that's only `:empty_so_far` there is `:out_of_date`. Any other refusal has the held
// head's reason.
pub fn Auditor.check_proof(self, window: Window, proof: Proof) -> Verdict fails Refusal
    uses nothing {
  spec was_valid = @previous_head() is some(head) and absence.is_valid(proof, head, window)

  claim never panics
  claim terminates
  claim succeeds
    == (absence.is_valid(proof, @signed.head, window)
      or (was_valid and proof.later is :neighbor(_)))
  claim if succeeds { (result is :empty_so_far) == (proof.later is :log_end) }
  claim (fails :out_of_date) == (was_valid and proof.later is :log_end)
  claim if fails Refusal(refusal) and refusal is not :out_of_date {
    absence.check_proof(@checked, window, proof) fails Refusal(same) and same == refusal
  }

  absence.check_proof(@checked, window, proof) catch refusal {
    previous = @previous else fail refusal
    verdict = absence.check_proof(previous, window, proof) catch _ { fail refusal }

    // The log has grown past the previous head's end, and may have added an entry in the window.
    // Only a later neighbor rules that out, since `follow` accepts no entry stamped before it.
    if verdict is :empty_so_far { fail :out_of_date }
    verdict
  }
}
