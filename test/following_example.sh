#!/bin/sh
# Adds README.md's code for following a log to its first example, in place of that one's `main`.
# It's built as a production auditor would, under README.md's ban, and meets forged heads.
set -e

. test/support/scratch.sh
. test/support/readme.sh

new_project tool empty
add_limit "$ban_line"

{ example 'A first audit' | sed '/^fn main/,$d'; example 'Following a log'; } > examples
{ grep '^import ' examples; grep -v '^import ' examples; } > src/main.stet
cat >> src/main.stet <<'END'

fn main() {
  private_key = Keys.get_private_key("LOG_KEY") else panic("no key")
  :ok(der, _) = Keys.public_parts(private_key) else panic("no key")
  key = PublicKey.from_der(der) else panic("no key")

  var log = AuditLog.new()
  recorded = Clock.now()
  log.append(Entry { time: recorded, payload: copy "opened".bytes })
  for moment in [recorded - 1us, recorded + 1us] {
    window = Window.new(moment, moment)
    (signed, proof) = (sign(log.head(), private_key), log.prove_empty(window))
    Console.print(audit_once(key, window, signed, proof).name)

    var forged = signed
    forged.signature[0] ^= 1
    _ = audit_once(key, window, forged, proof) catch e { Console.print("{e}") }
  }

  follow_a_day(key, private_key, Keys.get_private_key("OTHER_KEY") else panic("no key"))
}

fn follow_a_day(key: PublicKey, private_key: Key, other_key: Key) {
  var log = AuditLog.new()
  for i, clock in ["10:00", "11:00", "11:00", "13:00", "15:00", "16:00", "18:00"] {
    log.append(Entry { time: at(clock), payload: ['a' + u8(i)] })
  }

  var first = start(key, json.encode(sign(log.head_at(4), private_key)))
  (foreign, right_proof) = update(log, other_key, 4)
  _ = catch_up(edit first, foreign, right_proof) catch e {
    Console.print("still at {first.signed.head.size}: {e}")
  }

  window = Window.new(at("14:00"), at("14:00"))
  Console.print(audit(first, window, log.prove_empty_at(window, 4)).name)

  saved = json.encode(first.signed)
  var second = start(key, saved)
  (signed, proof) = update(log, private_key, second.signed.head.size)
  third = start(key, catch_up(edit second, signed, proof))
  Console.print("moved to {second.signed.head.size}")
  Console.print(audit(third, window, log.prove_empty_at(window, 7)).name)

  _ = start(key, saved.replace(`"size":4`, `"size":5`)) catch e {
    Console.print("no auditor: {e}")
    return
  }
}
END

quietly stet build
LOG_KEY=$(new_key) OTHER_KEY=$(new_key) tmp/main > output

diff - output <<END
empty
the tree head isn't signed by the log's key
empty_so_far
the tree head isn't signed by the log's key
still at 4: the tree head isn't signed by the log's key
empty_so_far
moved to 7
empty
no auditor: the tree head isn't signed by the log's key
END
