#!/bin/sh
# Builds README.md's server, under README.md's ban, checks what it refuses, and has several callers
# use it at once. An append to a million entries may take at most ten times as long as one to a
# thousand.
set -e

. test/support/scratch.sh
. test/support/readme.sh

started=
trap 'kill $started 2> /dev/null || true; wait; rm -rf "$work"' EXIT

new_project server empty
add_limit "$ban_line"

# The server and its callers share one starting log. This project has its own name for the package.
mkdir support
for file in long_log.stet server_callers.stet; do
  sed 's|^import absence|import audit/absence|' "$package/test/support/$file" > "support/$file"
done

{ echo 'import /support/long_log { long_log }'; example 'In a server'; } > src/main.stet
cat >> src/main.stet <<'END'

fn main() { serve(long_log(Size.of(Env.get("SIZE")?.to_int() else -1) else panic("set SIZE"))) }
END
quietly stet build

cat > support/main.stet <<'END'
import ./server_callers

fn main() { server_callers.call_server() }
END
quietly stet build support/main.stet -o tmp/callers

LOG_KEY=$(new_key)
TOKEN=$(openssl rand -hex 16)
export LOG_KEY TOKEN TOKENS="callers:$TOKEN"

# Starts a server of $1 entries, waits until it's listening, and sets `port`. A package's scripts
# aren't given a port, and on port 0 the server would use only one core.
start_server() {
  port=$(python3 -c 'import socket; print(socket.create_server(("127.0.0.1", 0)).getsockname()[1])')
  SIZE=$1 PORT=$port timeout 600 tmp/main > "server_$1" 2>&1 &
  started="$started $!"
  until grep -qs '^ready' "server_$1"; do
    kill -0 $! || { cat "server_$1"; exit 1; }
    sleep 0.1
  done
}

# Prints the status and any error code for a GET of the path $1, with the token $2 if there is one.
refusal() {
  python3 - "$port" "$@" <<'END'
import http.client, json, sys
port, path, *tokens = sys.argv[1:]
connection = http.client.HTTPConnection("127.0.0.1", port, timeout=60)
connection.request("GET", path, headers={"Authorization": f"Bearer {token}" for token in tokens})
response = connection.getresponse()
print(response.status, json.load(response).get("code", "-"))
END
}

start_server 1000
{
  refusal '/answer?opens=1970-01-01T00:00:01Z&closes=1970-01-01T00:00:03Z' "$TOKEN"
  refusal '/answer?opens=1970-01-01T00:00:03Z&closes=1970-01-01T00:00:01Z' "$TOKEN"
  refusal /update/99999 "$TOKEN"
  refusal /update/0
} > refusals
diff - refusals <<END
409 not_empty
400 -
409 beyond_log
401 -
END

small_port=$port
start_server 1000000

# The two runs go side by side, so that a slow or busy machine holds both back alike.
SIZE=1000 URL=http://127.0.0.1:$small_port timeout 300 tmp/callers > small &
small_run=$!
started="$started $!"
SIZE=1000000 URL=http://127.0.0.1:$port timeout 300 tmp/callers > large
wait $small_run

echo "an append took $(cat small) µs from a thousand entries, and $(cat large) µs from a million"
test "$(cat large)" -le $((10 * $(cat small)))
