# Steps that the shell scripts share. Each sources this, and then calls `start`.
set -e

maintainer_token=a-long-token-for-this-script
linux=/releases/1.0/linux

# A script lists in `background` any other processes that it has running.
trap 'kill -9 $server $background 2>/dev/null || true; wait' EXIT

start() {
  MAINTAINER_TOKENS="mia:$maintainer_token" "$PROGRAM" >>server.log 2>&1 &
  server=$!
  curl -fs --retry 30 --retry-delay 1 --retry-connrefused "$URL/healthz" >/dev/null
}

kill_and_restart() {
  kill -9 $server
  wait $server || true
  start
}

# Fails unless the server stops cleanly.
stop() {
  kill $server
  wait $server
  server=
}

# call TOKEN PATH [CURL'S OPTIONS]
call() {
  token=$1 path=$2
  shift 2
  curl --no-progress-meter --fail-with-body --max-time 120 --oauth2-bearer "$token" "$URL$path" "$@"
}

maintainer() { call $maintainer_token "$@"; }

# declare_release VERSION PLATFORMS, which are like "linux","mac"
declare_release() {
  maintainer /releases --json "{\"version\":\"$1\",\"source\":\"s\",\"platforms\":[$2]}"
}

# Registers a builder, which has an organization to itself, and prints its token.
register() {
  maintainer /builders --json "{\"name\":\"$1\",\"organization\":\"$1\"}" |
    sed 's/.*"token":"\([^"]*\)".*/\1/'
}

# upload NAME FILE uploads a build of 1.0 for linux, as a new builder.
upload() {
  call "$(register "$1")" $linux/build -X PUT -F "environment={\"host\":\"$1\"}" -F "file=@$2"
}

# settle PATH CHOSEN_FILE REJECTED_FILE REASON
settle() {
  maintainer "$1/settlement" -X PUT \
    --json "{\"chosen\":\"$(hash_of "$2")\",\"rejected\":[\"$(hash_of "$3")\"],\"reason\":\"$4\"}"
}

hash_of() { sha256sum "$1" | cut -d' ' -f1; }

# damage FILE OFFSET changes eight bytes.
damage() { printf 'bad disk' | dd of="$1" bs=1 seek="$2" conv=notrunc status=none; }

# Fails unless its input contains the text.
has() {
  reply=$(cat)
  case $reply in *"$1"*) ;; *) echo "expected $1 in: $reply" >&2; return 1 ;; esac
}

# has_count COUNT PATTERN fails unless its input matches the pattern exactly that many times.
has_count() {
  count=$(grep -o "$2" | wc -l)
  [ "$count" -eq "$1" ] || { echo "expected $2 $1 times, and not $count" >&2; return 1; }
}
