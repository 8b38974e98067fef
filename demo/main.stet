// Plays both sides of an audit of a door's log, which talk to each other only in JSON.
// LOG_KEY holds the log's RSA private key, in PEM. To run it from the package's folder:
//
//     stet build demo/main.stet -o tmp/demo
//     LOG_KEY="$(openssl genpkey -quiet -algorithm rsa)" tmp/demo

import absence { Entry, Proof, Window }
import json
import keys { Key, Keys }
import time
import absence/audit_log { AuditLog }
import absence/auditor { Auditor }
import absence/growth { GrowthProof }
import absence/heads { Head, PublicKey, SignedHead }

data BadKey {}

BadKey is Shown {
  fn text(self) -> Text {
    "set LOG_KEY to an RSA private key of at least 2,048 bits, in PEM"
  }
}

fn at(clock: Str) -> Moment {
  time.parse("2027-01-07T{clock}:00Z") else panic("not a time")
}

// The log's side. The package never sees the private key.
fn sign(head: Head, key: Key) -> SignedHead {
  :ok(signature) = Keys.sign_with(key, :rsa_sha256, head.bytes_to_sign()) else fail BadKey {}
  SignedHead { head, signature }
}

// The auditor's side. It trusts only the public key, and its own choice of window.
fn audit(key: PublicKey, window: Window, head_json: Str, proof_json: Str) -> Text {
  verdict = {
    head = heads.check_signature(json.decode<SignedHead>(head_json), key)
    absence.check_proof(head, window, json.decode<Proof>(proof_json))
  } catch e {
    return "refused: {e}"
  }

  match verdict {
    :empty => "nothing was recorded"
    :empty_so_far => "nothing was recorded as of this head"
  }
}

// An auditor that follows the log also trusts the head that it last accepted.
fn offer(edit follower: Auditor, head_json: Str, growth_json: Str) -> Text {
  follower.follow(
    json.decode<SignedHead>(head_json),
    json.decode<GrowthProof>(growth_json),
  ) catch e {
    return "refused: {e}"
  }

  "moved to the head of size {follower.signed.head.size}"
}

fn main() {
  private_key = Keys.get_private_key("LOG_KEY") else fail BadKey {}
  :ok(der, _) = Keys.public_parts(private_key) else fail BadKey {}
  public_key = PublicKey.from_der(der) else fail BadKey {}

  var log = AuditLog.new()
  for (clock, event) in [("09:00", "unlocked"), ("12:30", "opened"), ("17:00", "locked")] {
    log.append(Entry { time: at(clock), payload: copy event.bytes })
  }

  signed = sign(log.head(), private_key)
  head_json = json.encode(signed)
  for (from, to) in [
    ("06:00", "08:00"),
    ("10:00", "12:00"),
    ("12:00", "13:00"),
    ("18:00", "23:00"),
  ] {
    window = Window.new(at(from), at(to))
    proof = log.prove_empty(window) catch e {
      Console.print("{from} to {to}: no proof: {e}")
      continue
    }

    Console.print("{from} to {to}: {audit(public_key, window, head_json, json.encode(proof))}")
  }

  // A dishonest server tries to hide the entry at 12:30.
  lunch = Window.new(at("12:00"), at("13:00"))
  morning = log.prove_empty(Window.new(at("10:00"), at("11:00")))
  afternoon = log.prove_empty(Window.new(at("14:00"), at("15:00")))
  spliced = json.encode(Proof { earlier: morning.earlier, later: afternoon.later })
  Console.print("a spliced proof: {audit(public_key, lunch, head_json, spliced)}")

  blank = AuditLog.new()
  forged = json.encode(SignedHead { ..signed, head: blank.head() })
  Console.print(
    "a forged head: {audit(public_key, lunch, forged, json.encode(blank.prove_empty(lunch)))}"
  )

  // The log itself drops that entry, carries on, and signs a fresh head.
  var rewritten = AuditLog.new()
  for entry in [log.entries[0], log.entries[2]] { rewritten.append(entry) }
  for (clock, event) in [("20:00", "unlocked"), ("20:05", "locked")] {
    entry = Entry { time: at(clock), payload: copy event.bytes }
    log.append(entry)
    rewritten.append(entry)
  }

  fresh = json.encode(sign(rewritten.head(), private_key))
  hiding = json.encode(rewritten.prove_empty(lunch))
  Console.print("a dropped entry, by one head alone: {audit(public_key, lunch, fresh, hiding)}")

  var follower = Auditor.new(public_key, json.decode<SignedHead>(head_json))
  caught = offer(edit follower, fresh, json.encode(rewritten.prove_growth(3, 4)))
  Console.print("a dropped entry, by following: {caught}")

  honest = json.encode(sign(log.head(), private_key))
  Console.print("the true log: {offer(edit follower, honest, json.encode(log.prove_growth(3, 5)))}")
}
