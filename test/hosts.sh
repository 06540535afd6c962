#!/bin/sh
# Builds the library for Go, and runs the Go tests and README.md's examples.
# It runs in the package's folder.
set -eu

stet build forecast.stet --lib c -o go/forecast/lib
cd go
go vet ./...
go test -count=1 ./...
go run ./planner

# Prints the inside of README.md's nth block in the given language.
block() {
  awk -v fence="\`\`\`$1" -v n="$2" '/^```/ { inside = $0 == fence && ++seen == n; next } inside' ../README.md
}

# Each example has to print what README.md shows. The later ones are bodies for the first one's main.
work=$(mktemp -d)
trap 'rm -r "$work"' EXIT
for n in $(seq "$(grep -c '^```go$' ../README.md)"); do
  if [ "$n" = 1 ]; then
    block go 1
  else
    block go 1 | sed '/^func main/q'
    block go "$n"
    echo '}'
  fi > "$work/main.go"
  go run "$work/main.go" > "$work/printed"
  block text "$n" | diff - "$work/printed"
done
