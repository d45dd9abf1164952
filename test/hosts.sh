#!/bin/sh
# Builds the library, and runs the Go tests against it. It runs in the package's folder.
set -eu

stet build --lib c outbox.stet -o go/lib
cd go
go vet ./...
go test -race -count=1 ./...
