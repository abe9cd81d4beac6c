#!/bin/sh
# Tries the built program, $PROGRAM, on the demo, on pipes and on a full disk.
set -e

demo=$(dirname "$0")/../demo
join_models() { "$PROGRAM" -s "$demo/building.schema" "$@"; }

join_models "$demo/structure.model" "$demo/plumbing.model" "$demo/wiring.model" > joined
diff "$demo/joined.model" joined

# Each input is read once, so it may be a pipe.
mkfifo pipe
cat "$demo/plumbing.model" > pipe &
cat "$demo/wiring.model" | join_models "$demo/structure.model" pipe /dev/stdin -o piped
wait
diff joined piped

# The output may be one too.
cat pipe > through &
join_models "$demo/structure.model" "$demo/plumbing.model" "$demo/wiring.model" -o pipe
wait
diff joined through

# What a failed join sends to a stream doesn't end as a whole model does, however much it is.
fails_visibly() {
  code=0
  join_models open -o "$1" 2> message || code=$?
  wait
  [ "$code" = 1 ]
  [ "$(tail -n 1 through)" = "JOIN FAILED" ]
}

ln -s /dev/stdout link_to_stdout
for lines in 1 100000; do
  { echo 'MODEL m;DATA;/* never closed'; yes 'END;' | head -n $lines; } > open
  cat pipe > through &
  fails_visibly pipe
  fails_visibly /dev/stdout > through
  fails_visibly /dev/fd/3 3> through
  fails_visibly link_to_stdout > through
done

# A joined model can be joined in its turn.
join_models "$demo/structure.model" "$demo/plumbing.model" -o part
join_models part "$demo/wiring.model" -o whole
diff joined whole

# A link doesn't hide that the output is an input.
ln -s part link
code=0
join_models part -o link 2> message || code=$?
[ "$code" = 2 ]
grep -q 'the output would replace part' message

# Lost output is a failure.
code=0
join_models part > /dev/full 2> message || code=$?
[ "$code" = 3 ]
grep -q "can't write the model" message

# The cores don't use up the open files that the inputs need.
{ echo 'MODEL m;DATA;'; seq -f '#%g=POINT(1,2);' 9000; echo 'END;'; } > long
(ulimit -n 64; join_models $(yes long | head -n 52) -o many)
grep -q '^#468000=POINT(1000,2000);$' many
