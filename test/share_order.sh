#!/bin/sh
# Stet can only order a record by its fields, and that isn't the order of shares' sizes. So a program
# that compares any kind of share with `<`, or sorts by that order, has to be refused.
set -eu
mkdir -p tmp
folder=$(mktemp -d tmp/share_order.XXXXXX)
trap 'rm -rf "$folder"' EXIT

# Checks a program that works something out from two values of a type, a and b.
check() {
  cat > "$folder/main.stet" <<END
import titleroot { $1 }

pub fn compare(a: $1, b: $1) -> Bool { $2 }

fn main() {}
END
  stet check "$folder/main.stet" > "$folder/output" 2>&1
}

fail() {
  echo "$1"
  cat "$folder/output"
  exit 1
}

check Share 'a.is_below(b)' || fail "is_below was refused for Share"
check Fraction 'a.is_below(b)' || fail "is_below was refused for Fraction"
for type in Share Fraction DecimalShare; do
  check $type 'a == b' || fail "a == b was refused for $type"
  for comparison in 'a < b' '[a, b].sorted()[0] == a' '[a, b].max() == a'; do
    if check $type "$comparison"; then fail "$comparison compiled for $type"; fi
    grep -q 'Ordered' "$folder/output" || fail "$comparison was refused for another reason"
  done
done
