#!/bin/sh
# Runs the built program, $PROGRAM, with real files, real random bytes and real rival processes.
set -eu

printf 'table,state,district,count\nlogins,Ohio,North,500\nlogins,Ohio,South,0\n' > counts.csv
for name in 1 2 3 4 5 6 7 8; do
  cat > "plan$name.json" <<END
{"name": "$name", "epsilon": 0.3, "tables": [{"name": "logins", "cap": 10}],
 "states": [{"name": "Ohio", "districts": ["North", "South"]}]}
END
done

release() {
  "$PROGRAM" release --ledger book --plan "plan$1.json" --counts counts.csv --random /dev/urandom
}

"$PROGRAM" init --ledger book --budget 1

# Eight releases race for a budget that has room for three.
for name in 1 2 3 4 5 6 7 8; do
  (
    code=0
    release $name > "out$name" 2> "err$name" || code=$?
    echo $code > "code$name"
  ) &
done
wait
test "$(sort code? | tr -d '\n')" = 00011111

for name in 1 2 3 4 5 6 7 8; do
  if [ "$(cat "code$name")" = 0 ]; then
    release $name | cmp - "out$name"
    "$PROGRAM" show --ledger book $name | cmp - "out$name"
  else
    test ! -s "out$name"
    grep -qF 'only 0.100000 is left' "err$name"
  fi
done

"$PROGRAM" budget --ledger book | grep -qF '"spent": 0.900000'

# The ledger holds fingerprints of the true counts, so other users can't read it.
test "$(ls -l book/ledger | cut -c1-10)" = -rw-------

# Help that can't be written is lost output.
if [ -w /dev/full ]; then
  code=0
  "$PROGRAM" --help > /dev/full 2> err || code=$?
  test $code = 3
  grep -qF 'the output is incomplete' err
fi
