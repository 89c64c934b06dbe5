# What the bash scripts in test/ share.

# Starts the built server on the folder data/, and stops it when this shell exits.
start_server() {
  coproc "$PROGRAM" --port "$PORT"
  server=$COPROC_PID
  trap 'kill "$server"; wait "$server"' EXIT
  read -r -u "${COPROC[0]}" _listening
}

# Sends a few requests and a QUIT on a new connection, and prints the replies.
ask() {
  exec 3<>"/dev/tcp/127.0.0.1/$PORT"
  printf '%s\nQUIT\n' "$1" >&3
  cat <&3
}
