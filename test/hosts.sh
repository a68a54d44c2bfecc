#!/bin/sh
# Builds the library, and runs the Go package's tests. It runs in the project's folder.
set -eu

stet build --lib c cupboard.stet -o hosts/go/lib
cd hosts/go
go vet ./...

# This makes Go check every pointer that's passed to the library.
GOEXPERIMENT=cgocheck2 go test -count=1 ./...
mkdir -p ../../tmp
go build -o ../../tmp/coffee ./cmd/coffee
../../tmp/coffee >../../tmp/coffee.out
for line in "^  32 " "^Extra cups in sale weeks" "^Cups still stored  *96$" "^Margin  *-1747903$" \
  "^week 17 .* -581493  *1277$" "^week 24 .* -507415  *-39$"; do
  grep "$line" ../../tmp/coffee.out
done

if grep "^  33 " ../../tmp/coffee.out; then
  echo "the chart should stop eight weeks after the last sale" >&2
  exit 1
fi

# Runs the small caller with some flags, and expects this exit code and these words in its error.
expect_failure() {
  want=$1 words=$2 status=0
  shift 2
  ../../tmp/coffee -households 1 "$@" 2>../../tmp/coffee.log || status=$?
  if [ "$status" != "$want" ] || ! grep -q "$words" ../../tmp/coffee.log; then
    echo "coffee $* exited with $status, and should exit with $want and say '$words'" >&2
    exit 1
  fi
}

# With these gaps, the number of weeks would overflow.
for every in 6148914691236517206 3074457345618258603 9223372036854775807; do
  expect_failure 2 "^coffee takes" -every $every
done

# Its output is open only for reading here, so each write fails, as on a full disk.
expect_failure 1 "write" 1</dev/null

# A tool that vendors the package can build README.md's first example.
cd ../..
rm -rf tmp/pricing
mkdir tmp/pricing
{
  printf 'package main\nimport ("cupboard"; "fmt"; "log")\nfunc main() {\n'
  sed -n '/^```go$/,/^```$/p' README.md | sed '1d; /^```$/,$d'
  echo '}'
} >tmp/pricing/main.go
cd tmp/pricing
go mod init pricing
go mod edit -require cupboard@v0.0.0 -replace cupboard=../../hosts/go
go mod vendor

# It gets every file that Stet built, whether or not this machine's compiler reads it.
diff -r ../../hosts/go/lib vendor/cupboard/lib
go build
./pricing | grep -Fx '{ExtraUnits:40 Switching:10 Stockpiling:20 ExtraUse:6 Waste:4 StillStored:0}'

# It gets the same reports too.
cp ../../hosts/go/cmd/coffee/main.go .
go build
./pricing | cmp - ../coffee.out
