#!/bin/sh
# Runs sampler_test.go against src/noise.go, in a folder of their own.
set -eu

here=$(cd "$(dirname "$0")" && pwd)
work=$(mktemp -d)
trap 'rm -rf "$work"' EXIT

cp "$here/../go.mod" "$here/../src/noise.go" "$here/sampler_test.go" "$work"
cd "$work"
GOCACHE="$work/cache" CGO_ENABLED=0 go test -vet=off -timeout 2m .
