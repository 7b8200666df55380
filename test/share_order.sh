#!/bin/sh
# Stet can only order a record by its fields, and that isn't the order of shares' sizes. So a program
# that compares shares with `<` has to be refused.
set -eu
mkdir -p tmp
folder=$(mktemp -d tmp/share_order.XXXXXX)
trap 'rm -rf "$folder"' EXIT

# Checks a program that works something out from two values of a type, a and b.
check() {
  cat > "$folder/main.stet" <<END
import titleroot { $1 }

pub fn compare(a: $1, b: $1) -> Bool { $2 }

fn main() {}
END
  stet check "$folder/main.stet" > "$folder/output" 2>&1
}

fail() {
  echo "$1"
  cat "$folder/output"
  exit 1
}

check Share 'a == b' || fail "a == b was refused for Share"
if check Share 'a < b'; then fail "a < b compiled for Share"; fi
grep -q 'Ordered' "$folder/output" || fail "a < b was refused for another reason"
