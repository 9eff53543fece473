#!/bin/sh
# Adds this package to a new project, and runs the README's examples and a test of handles there.
# Code in this package can compare handles whether or not other packages can.
set -eu

package=$PWD
project=$(mktemp -d)
trap 'rm -rf "$project"' EXIT
cd "$project"

stet new . tool empty
stet add "$package" local/flipseq
rm -f src/*

# Prints the README's example with this number.
example() {
  awk -v wanted="$1" '/^```/ { inside = /stet/ && ++seen == wanted; next } inside' "$package/README.md"
}

example 1 > src/main.stet
example 2 > src/genome.stet

cat > src/genome.tests <<'END'
import system { FakeStdout }

test "the README's genome prints what its comments say" {
  var stdout = FakeStdout.new()
  with Console = edit stdout { _ = main() }
  expect stdout.out.utf8_lossy()
    == "thrL thrA yaaA thrA yaaA talB\nBase 20 of thrA is now at 349\n280 of 1030\n"
}
END

cat > src/main.tests <<'END'
import local/flipseq { Handle }
import system { FakeStdout }

test "the README's example prints what its comments say" {
  var stdout = FakeStdout.new()
  with Console = edit stdout { _ = main() }
  expect stdout.out.utf8_lossy() == "Rome is at 4, facing backward\ntrue\nBern Oslo Riga Kyiv Rome\n"
}

test "handles can be compared, and used as keys" {
  var row = Sequence<Text>.new(), notes = Map<Handle<Text>, Text>()
  first = row.push("a")
  _ = row.remove(first)
  second = row.push("b")
  expect first != second and row.handles() == [second]

  notes[first] = "gone"
  notes[second] = "here"
  expect notes.get(first) == "gone" and notes.get(second) == "here"
}
END

stet test
stet prove
