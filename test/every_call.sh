#!/bin/sh
# Checks that every_call.stet makes each of Sequence's public calls. The rules that hold whichever
# call is made are proved only for those that it makes.
set -eu

calls=$(sed -n 's/^pub \(inline \)\{0,1\}fn Sequence\.\([a-z_0-9]*\).*/\2/p' ./*.stet)
[ -n "$calls" ] || { echo "no calls were found"; exit 1; }

status=0
for call in $calls; do
  if ! grep -q "^ *:$call[( ].*=>.*\.$call(" every_call.stet; then
    echo "every_call.stet doesn't make Sequence.$call. Add it to Call and to make."
    status=1
  fi
done

exit $status
