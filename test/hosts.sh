#!/bin/sh
# Builds the library, and runs the Go tests against it. It runs in the package's folder.
set -eu

stet build --lib c outbox.stet -o go/lib
cd go
go vet ./...

# The largest tests have one goroutine, so the race detector would only slow them down.
go test -race -count=1 -skip AMillionEvents ./...
go test -count=1 -run AMillionEvents .

demo=$(go run ./cmd/demo)
echo "$demo" | grep -x 'parked event 1, about order-1'
echo "$demo" | grep 'Pending:1 .* Superseded:1 Parked:1 '

# README.md's example has to run as shown, and print what README.md says.
readme_block() { awk -v start='```'"$1" '/^```/ { inside = ($0 == start); next } inside' ../README.md; }
example=$(mktemp -d)
trap 'rm -r "$example"' EXIT
readme_block go > "$example/main.go"
go run "$example/main.go" > "$example/printed"
readme_block text | diff - "$example/printed"
