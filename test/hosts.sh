#!/bin/sh
# Builds the library into the Go package, and runs the Go tests and the demo.
set -e

stet build canalboats.stet --lib c -o hosts/go/lib
cd hosts/go
go vet ./...
go test -count=1 ./...
go run ./cmd/morning
