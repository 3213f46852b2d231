#!/bin/sh
# Checking never changes the catalog, because the compiler refuses a lookup that could change it.
# This gives it one program for each call, and each place where a catalog may be kept.
set -eu

mkdir -p tmp
folder=$(mktemp -d tmp/readonly_XXXXXX)
trap 'rm -rf "$folder"' EXIT

# Checks a program that gives $call a lookup which runs the statement $1. Nothing else differs.
check_lookup() {
  cat > "$folder/main.stet" <<END
import interchange { Entry }
import io

port Database {
  has(part: Str) readonly -> Bool
  forget(part: Str) -> Bool
}

type Rows { parts: Set<Text> }

Rows is Database {
  fn has(self, part: Str) -> Bool { @parts.has(part) }
  fn forget(edit self, part: Str) -> Bool { @parts.swap_remove(part) }
}

fn main() {
  var catalog = Map<Text, Entry>()
  catalog["A"] = Entry {}
  io.save("catalog", "A")
  with Database = Rows { parts: Set.of(["A"]) } {
    _ = interchange.$call([], [], part => {
      $1
      catalog.get(part) else Entry {}
    })
  }
}
END
  stet check "$folder/main.stet" > "$folder/output" 2>&1
}

stop() {
  echo "$call: $1"
  cat "$folder/output"
  exit 1
}

accepts() {
  check_lookup "$1" || stop "A lookup that only reads was refused: $1"
}

refuses() {
  if check_lookup "$1"; then stop "A lookup that edits the catalog was accepted: $1"; fi
  grep -q "error: $2:" "$folder/output" || stop "A lookup was refused, but not with $2: $1"
}

for call in check check_directives; do
  accepts '_ = catalog.has(part)'
  refuses '_ = catalog.swap_remove(part)' capture-edited

  accepts '_ = io.read("catalog")'
  refuses 'io.save("catalog", part)' effect-not-allowed

  accepts '_ = Database.has(part)'
  refuses '_ = Database.forget(part)' effect-not-allowed
done
