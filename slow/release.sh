#!/bin/sh
# Releases programs that add the package as README.md says, and runs them. A user's release proves
# the package's claims again, without proofs/found/, so it can fail where the package's own passes.
set -eu
package=$(cd "$(dirname "$0")/.." && pwd)
work=$(mktemp -d)
trap 'rm -rf "$work"' EXIT

# Takes a name and what the program should print, and reads the program from standard input.
release() (
  stet new "$work/$1" tool empty >/dev/null </dev/null
  cd "$work/$1"
  cat >src/main.stet
  stet add "$package" dns/backnames >/dev/null
  stet release -o out/program
  printed=$(out/program)
  [ "$printed" = "$2" ] || { echo "$1 printed: $printed" >&2; exit 1; }
)

release reply 12 <<'END'
import dns/backnames { Message }

fn main() {
  query = Message(9, 0x0100, 512)
  reply = Message(1, 0x8180, 512).reply_to(query, :udp, 512)
  Console.print("{reply.message.bytes().size}")
}
END

# Prints README.md's first block in a language.
readme_block() {
  awk -v fence="\`\`\`$1" '$0 == fence { inside = 1; next } inside && /^```/ { exit } inside' \
    "$package/README.md"
}

readme_block stet | release readme "$(readme_block text)"

# Which claims a release needs depends on the calls that it makes, so none may be missing here.
for call in $(sed -n 's/^pub fn \(Message\|Name\|Record\)\.\([a-z_0-9]*\).*/\2/p' \
  "$package/backnames.stet" "$package/core/name.stet" "$package/core/record.stet"); do
  [ "$call" = new ] || grep -q "\.$call(" "$package/slow/every_call.stet" ||
    { echo "every_call.stet doesn't call $call" >&2; exit 1; }
done

sed 's|^import backnames|import dns/backnames|' "$package/slow/every_call.stet" |
  release every_call "68 2"

# A user may also have all of the package's claims proved.
cd "$work/every_call"
stet prove deps
