// What's promised of the JSON that a log sends to an auditor.

import json
import ../absence { Proof }
import ../growth { GrowthProof }
import ../heads { SignedHead }

// What the log sends is what the auditor reads.
pub proof fn answer_survives_json(signed: SignedHead, proof: Proof, growth_proof: GrowthProof) {
  claim json.try_decode<SignedHead>(json.encode(signed)) == signed
  claim json.try_decode<Proof>(json.encode(proof)) == proof
  claim json.try_decode<GrowthProof>(json.encode(growth_proof)) == growth_proof
}

// No JSON that a server sends can crash or hang the auditor.
pub fn any_json_can_be_read(sent: [u8]) -> (SignedHead?, Proof?, GrowthProof?) {
  claim never panics
  claim terminates

  // Each failure is caught, so that all three readers meet every input.
  (
    json.decode<SignedHead>(sent) catch _ { none },
    json.decode<Proof>(sent) catch _ { none },
    json.decode<GrowthProof>(sent) catch _ { none },
  )
}
