#!/bin/sh
# Builds the library, and runs the Go package's tests. It runs in the project's folder.
set -eu

stet build --lib c cupboard.stet -o hosts/go/lib
cd hosts/go
go vet ./...

# This makes Go check every pointer that's passed to the library.
GOEXPERIMENT=cgocheck2 go test -count=1 ./...
go run ./cmd/coffee | grep "^Extra cups in sale weeks"
