#!/usr/bin/env bash
# Runs test/village.stet on an optimized build, and holds each answer to ten seconds.
set -eu
cd "$(dirname "$0")/.."
stet build
stet build test/village.stet -o tmp/village

built=$PWD/tmp
folder=$(mktemp -d)
trap 'rm -r "$folder"' EXIT
cd "$folder"
TIMED=1 PROGRAM=$built/main PORT=${PORT:-7071} "$built/village"
echo "each answer came in time"
