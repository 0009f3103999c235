#!/bin/sh
# Runs slow/costliest.stet on a fresh build, in an empty folder. It takes a few minutes.
set -eu
cd "$(dirname "$0")/.."
stet build
stet build slow/costliest.stet -o tmp/costliest
export PROGRAM="$PWD/tmp/main" PORT="${PORT:-8091}"
export URL="http://127.0.0.1:$PORT"
script="$PWD/tmp/costliest"
folder=$(mktemp -d)
trap 'rm -rf "$folder"' EXIT
cd "$folder"
"$script"
