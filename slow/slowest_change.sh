#!/bin/sh
# Times the slowest change that has been found, on an optimized build. It fails if that takes over a
# quarter of the server's limit. Run it from the project's top, on an idle machine.
set -e
work=$(mktemp -d)
trap 'rm -rf "$work"' EXIT
stet build -o "$work/main"
stet build test/slowest_changes.stet --dev -o "$work/script"

cd "$work"
export PORT="${PORT:-8091}"
PROGRAM="$work/main" URL="http://127.0.0.1:$PORT" ./script --full
