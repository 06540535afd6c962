#!/bin/sh
# Builds the library for Go, and runs the Go tests. It runs in the package's folder.
set -eu

stet build forecast.stet --lib c -o go/forecast/lib
cd go
go vet ./...
go test -count=1 ./...
go run ./planner
