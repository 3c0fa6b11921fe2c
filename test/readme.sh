#!/bin/sh
# Runs the commands that README.md shows, with the built program, $PROGRAM, as tmp/main.
set -eu

top=$(cd "$(dirname "$0")/.." && pwd)
cp -R "$top/example" .
sed -n -e 's|^    tmp/main|"$PROGRAM"|p' -e 's|^      --|--|p' "$top/README.md" > commands
sh -eu commands > printed

grep -q '^logins,Ohio,North,[0-9]*00,' printed
grep -qF '"remaining": 0.500000' printed
grep -qF '"name": "2026-q4-usage"' printed
