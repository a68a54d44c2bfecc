#!/bin/sh
# Builds the library, and checks it from Go. It runs in the project's folder, and has three parts:
# 1. The Go tests.
# 2. The built coffee command: what it prints, and how it fails.
# 3. A module that vendors the package, and runs README.md's program and then coffee.
# They're one script because they share hosts/go/lib, and scripts run side by side.
set -eu

stet build --lib c cupboard.stet -o hosts/go/lib
mkdir -p tmp

echo "1. The Go tests"
go -C hosts/go vet ./...

# This makes Go check every pointer that's passed to the library.
GOEXPERIMENT=cgocheck2 go -C hosts/go test -count=1 ./...

echo "2. The coffee command"
go -C hosts/go build -o ../../tmp/coffee ./cmd/coffee
tmp/coffee >tmp/coffee.out
for line in "^  32 " "^Extra cups in sale weeks" "^Cups still stored  *96$" "^Margin  *-1747903$" \
  "^week 17 .* -581493  *1277$" "^week 24 .* -507415  *-39$"; do
  grep "$line" tmp/coffee.out
done

if grep "^  33 " tmp/coffee.out; then
  echo "the chart should stop eight weeks after the last sale" >&2
  exit 1
fi

# Runs coffee with some flags, and expects this exit code and these words in its error.
expect_failure() {
  want=$1 words=$2 status=0
  shift 2
  tmp/coffee -households 1 "$@" 2>tmp/coffee.log || status=$?
  if [ "$status" != "$want" ] || ! grep -q "$words" tmp/coffee.log; then
    echo "coffee $* exited with $status, and should exit with $want and say '$words'" >&2
    exit 1
  fi
}

# With these gaps, the number of weeks would overflow.
for every in 6148914691236517206 3074457345618258603 9223372036854775807; do
  expect_failure 2 "^coffee takes" -every $every
done

# Its output is open only for reading here, so each write fails, as on a full disk.
expect_failure 1 "write" 1</dev/null

echo "3. A module that vendors the package"

# Prints what's between the fences of README.md's first code block in this language.
readme_block() {
  awk -v opening='```'"$1" '
    inside && $0 == "```" { exit }
    inside { print }
    $0 == opening { inside = 1 }
  ' README.md
}

# The first `go` block is a whole program, and the first `text` block is what it prints.
rm -rf tmp/pricing
mkdir tmp/pricing
readme_block go >tmp/pricing/main.go
readme_block text >tmp/pricing/expected.out

cd tmp/pricing
go mod init pricing
go mod edit -require cupboard@v0.0.0 -replace cupboard=../../hosts/go
go mod vendor

# It gets every file that Stet built, whether or not this machine's compiler reads it.
diff -r ../../hosts/go/lib vendor/cupboard/lib
go run . >printed.out
diff expected.out printed.out

# It gets the same reports too.
cp ../../hosts/go/cmd/coffee/main.go .
go run . >printed.out
diff ../coffee.out printed.out
