#!/bin/sh
# Adds the package to a new project, as a user would. That mustn't warn of a panic or of an endless
# loop. Nor may the package's own `must` lines reach the user's lookup, which is free to do both.
set -eu

folder=$(mktemp -d)
trap 'rm -rf "$folder"' EXIT

# This copies just the sources, since other scripts may be writing in tmp/.
mkdir "$folder/package"
cp -R package.stet interchange.stet rules "$folder/package"
cd "$folder"
stet new app tool empty
cd app
stet add ../package parts/interchange > ../output 2>&1 || { cat ../output; exit 1; }
if grep -E 'panic|terminate' ../output; then exit 1; fi

rm -f src/*.tests
cat > src/main.stet <<'END'
import parts/interchange { Assembly, Entry }

// Each part is replaced by the next odd number of its Collatz sequence, until that reaches 1.
fn lookup(part: Str) -> Entry {
  var number = part.to_int() else panic("each part is a number")
  if number == 1 { return Entry {} }
  number = 3 * number + 1
  while number % 2 == 0 { number /= 2 }
  Entry { replaced_by: ["{number}"] }
}

fn main() {
  reports = interchange.check(["3"], [Assembly { name: "left", installed: ["1"] }], lookup)
  Console.print("{reports[0]}")
}
END
stet prove
stet run src/main.stet > ../output
printf 'left: compliant\n  met: 3 -> 5 -> 1\n' | diff - ../output
