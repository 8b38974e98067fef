// Why a growth proof ties two heads together, short of a collision.

import ./binding_lemmas { climbs_agree }
import ./growth { GrowthProof, is_linked }
import ./heads { Head }
import ./model { climb_inputs, collide }

// All that's hashed on the proof's way to the later root.
pub spec fn new_inputs(proof: GrowthProof, from: Head, to: Head) -> [List<u8>] {
  if proof.nodes.size == 0 { return [] }
  climb_inputs(proof.nodes[0], from.size - 1, to.size, proof.nodes[1..])
}

pub proof fn links_agree(a: GrowthProof, b: GrowthProof, from: Head, to: Head) {
  require is_linked(a, from, to), is_linked(b, from, to)
  require not collide(new_inputs(a, from, to), new_inputs(b, from, to))
  claim a == b

  if a.nodes.size > 0 {
    last = from.size - 1
    time = a.nodes[0].latest
    climbs_agree(a.nodes[0], last, a.nodes[1..], b.nodes[0], last, b.nodes[1..], to.size, time)
  }
}
