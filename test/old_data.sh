#!/usr/bin/env bash
# Opens each data folder in old_data/, which an earlier version wrote. The space that the store sets
# aside in advance was left out of the copies.
#
# Beside each folder is a .txt file with the requests to send, after "> ", and the replies to expect.
set -euo pipefail
here=$(cd "$(dirname "$0")" && pwd)
source "$here/support/server.sh"

# This runs in a shell of its own, so that each server stops before the next one starts.
check_folder() (
  name=$1
  exchange=$here/old_data/$name.txt
  mkdir "$name"
  cd "$name"
  cp -r "$here/old_data/$name" data
  chmod -R go-rwx data

  start_server
  ask "$(sed -n '/^> QUIT$/d; s/^> //p' "$exchange")" >replies
  grep -v '^[#>]' "$exchange" | diff -u --label "$name.txt" - replies
)

for folder in "$here"/old_data/*/; do
  check_folder "$(basename "$folder")"
done
