#!/bin/sh
# A lookup that only reads has to compile, and one that could change the records mustn't.
set -eu
mkdir -p tmp
folder=$(mktemp -d tmp/readonly.XXXXXX)
trap 'rm -rf "$folder"' EXIT

# Checks a program whose first and second lookups begin with the given lines.
check() {
  cat > "$folder/main.stet" <<END
import io
import time { Date }
import titleroot { Deed, Entries }

fn main() {
  today = Date { year: 2027, month: 1, day: 7 }
  owner = Deed { id: "1", grantor: "Ann", grantee: "Bob", recorded: today }
  var deeds = List<Deed>()
  deeds.push(owner)
  io.save("index", "")
  _ = titleroot.search(owner, today, _ => {
    $1
    Entries { deeds, notices: [] }
  }, name => name)
  _ = titleroot.search_ownership(owner, today, _ => Entries { deeds: [], notices: [] }, _ => {
    $2
    deeds
  }, name => name)
}
END
  stet check "$folder/main.stet" > "$folder/output" 2>&1
}

fail() {
  echo "$1"
  cat "$folder/output"
  exit 1
}

reads='_ = io.read("index")'
check "$reads" "$reads" || fail "a lookup that reads a file was refused"
for line in 'io.save("index", "")' 'deeds.clear()'; do
  if check "$line" "$reads"; then fail "a lookup compiled with $line"; fi
  grep -q 'readonly' "$folder/output" || fail "$line was refused for another reason"
  if check "$reads" "$line"; then fail "a second lookup compiled with $line"; fi
  grep -q 'readonly' "$folder/output" || fail "$line was refused for another reason"
done
