#!/bin/sh
# A safe plan isn't passed if its review couldn't be written. $PROGRAM is the built program.
set -eu

[ -c /dev/full ] || { echo "there's no /dev/full" > "$SKIP_FILE"; exit 0; }

echo '[A]->-[B]' > site
echo 'allow A -> B' > plan
code=0
"$PROGRAM" site plan > /dev/full 2> err || code=$?
[ "$code" = 3 ] || { echo "exit code $code, not 3: $(cat err)"; exit 1; }
grep -q "the output is incomplete" err
