#!/bin/sh
# Builds README.md's server, under README.md's ban, and has several callers use it at once. An
# append to a million entries may take at most ten times as long as one to a thousand.
set -e

. test/support/scratch.sh
. test/support/readme.sh

started=
trap 'kill $started 2> /dev/null || true; wait; rm -rf "$work"' EXIT

new_project server empty
add_limit "$ban_line"
example 'In a server' > src/main.stet
cat >> src/main.stet <<'END'

fn main() {
  var log = AuditLog.new()
  for i in 0..(Env.get("SIZE")?.to_int() else panic("set SIZE")) {
    log.append(Entry { time: Moment.from_seconds(2 * i), payload: "event {i}".into_bytes() })
  }

  serve(log)
}
END
stet build
(cd "$package" && stet build bench/server_callers.stet -o "$work/callers")

LOG_KEY=$(new_key)
TOKEN=$(openssl rand -hex 16)
export LOG_KEY TOKEN TOKENS="callers:$TOKEN"

# Starts a server of $1 entries, waits until it's listening, and sets `port`. A package's scripts
# aren't given a port, and on port 0 the server would use only one core.
start_server() {
  port=$(python3 -c 'import socket; print(socket.create_server(("127.0.0.1", 0)).getsockname()[1])')
  SIZE=$1 PORT=$port timeout 600 tmp/main > "server_$1" 2>&1 &
  started="$started $!"
  until grep -qs '^ready' "server_$1"; do
    kill -0 $! || { cat "server_$1"; exit 1; }
    sleep 0.1
  done
}

start_server 1000
small_port=$port
start_server 1000000

# The two runs go side by side, so that a slow or busy machine holds both back alike.
SIZE=1000 URL=http://127.0.0.1:$small_port timeout 300 "$work/callers" > small &
small_run=$!
started="$started $!"
SIZE=1000000 URL=http://127.0.0.1:$port timeout 300 "$work/callers" > large
wait $small_run

echo "an append took $(cat small) µs from a thousand entries, and $(cat large) µs from a million"
test "$(cat large)" -le $((10 * $(cat small)))
