#!/bin/sh
# Releases programs that add the package as README.md says, and runs them. A user's release proves
# the package's claims again, without proofs/found/, so it can fail where the package's own passes.
set -eu
package=$(cd "$(dirname "$0")/.." && pwd)
work=$(mktemp -d)
trap 'rm -rf "$work"' EXIT

# Takes a name and what the program should print, and reads the program from standard input.
release() (
  stet new "$work/$1" tool empty >/dev/null </dev/null
  cd "$work/$1"
  cat >src/main.stet
  stet add "$package" dns/backnames >/dev/null
  stet release -o out/program
  printed=$(out/program)
  [ "$printed" = "$2" ] || { echo "$1 printed: $printed" >&2; exit 1; }
)

release reply 12 <<'END'
import dns/backnames { Message }

fn main() {
  query = Message(9, 0x0100, 512)
  reply = Message(1, 0x8180, 512).reply_to(query, :udp, 512)
  Console.print("{reply.message.bytes().size}")
}
END
