#!/bin/sh
# Tries the built program, $PROGRAM, on the demo, on pipes and on a full disk.
set -e

demo=$(dirname "$0")/../demo
join_models() { "$PROGRAM" -s "$demo/building.schema" "$@"; }

join_models "$demo/structure.model" "$demo/plumbing.model" "$demo/wiring.model" > joined 2> message
diff "$demo/joined.model" joined
grep -q "wiring.model: FLOOR 'First' is 2 mm above the one in .*structure.model$" message

# The move in README.md lines that floor up.
join_models --move 3=120m,-45.5m,-2mm \
  "$demo/structure.model" "$demo/plumbing.model" "$demo/wiring.model" > moved 2> message
grep -q '^#10=POINT(124200,-45380);$' moved
[ "$(cat message)" = "joiner: wrote 11 entities, and merged 3 shared definitions" ]

# Each input is read once, so it may be a pipe.
mkfifo pipe
cat "$demo/plumbing.model" > pipe &
cat "$demo/wiring.model" | join_models "$demo/structure.model" pipe /dev/stdin -o piped
wait
diff joined piped

# The output may be one too.
cat pipe > through &
join_models "$demo/structure.model" "$demo/plumbing.model" "$demo/wiring.model" -o pipe
wait
diff joined through

# What a failed join sends to a stream doesn't end as a whole model does, however much it is, and
# however the stream is named. On standard error, the message comes after it.
fails_visibly() {
  code=0
  join_models open -o "$1" || code=$?
  wait
  [ "$code" = 1 ]
  [ "$(grep -v '^joiner: ' through | tail -n 1)" = "JOIN FAILED" ]
}

# Prints the name, another spelling of it, a link to it and a link to that.
names_for() {
  ln -sf "$1" near
  ln -sf near far
  echo "$1" "$(dirname "$1")/./$(basename "$1")" near far
}

for lines in 1 100000; do
  { echo 'MODEL m;DATA;/* never closed'; yes 'END;' | head -n $lines; } > open
  for name in $(names_for pipe); do
    cat pipe > through &
    fails_visibly "$name" 2> message
  done

  for stream in /dev/stdout /dev/fd/1 /proc/self/fd/1; do
    for name in $(names_for $stream); do fails_visibly "$name" > through 2> message; done
  done

  for name in $(names_for /dev/stderr); do fails_visibly "$name" 2> through; done
  for name in /dev/fd/3 /dev/./fd/3; do fails_visibly "$name" 3> through 2> message; done

  for name in $(names_for /proc/self/fd/3); do  # as zsh names >(command)
    cat pipe > through &
    { join_models open -o "$name" 2> message || [ $? = 1 ]; } 3> pipe
    wait
    [ "$(tail -n 1 through)" = "JOIN FAILED" ]
  done

  # A file is left as it was.
  for name in $(names_for kept); do
    echo old > kept
    if join_models open -o "$name" 2> message; then exit 1; fi
    [ "$(cat kept)" = old ]
  done
done

# A joined model can be joined in its turn.
join_models "$demo/structure.model" "$demo/plumbing.model" -o part
join_models part "$demo/wiring.model" -o whole
diff joined whole

# A link doesn't hide that the output is an input.
ln -s part link
code=0
join_models part -o link 2> message || code=$?
[ "$code" = 2 ]
grep -q 'the output would replace part' message

# No input is harmed, however the output or a message gets to it.
is_refused() {
  code=0
  "$PROGRAM" -s schema first /dev/stdin "$@" < second || code=$?
  cmp schema "$demo/building.schema" >&2
  cmp first "$demo/structure.model" >&2
  cmp second "$demo/plumbing.model" >&2
  [ "$code" = 2 ]
}

cat "$demo/building.schema" > schema
cat "$demo/structure.model" > first
cat "$demo/plumbing.model" > second
for input in schema first second; do
  ln -f $input hard
  for name in $(names_for $input) hard; do
    is_refused -o "$name"
    is_refused >> "$name"
    is_refused 1<> "$name"
    is_refused -o /dev/stdout >> "$name"
    is_refused -o /dev/fd/3 3<> "$name"
    is_refused -o out 2>> "$name"
    is_refused >> "$name" 2>&1
  done 2> message
done

# A device isn't harmed by being both, as a terminal may be. This one is just an empty model.
code=0
join_models /dev/stdin < /dev/null > /dev/null 2> message || code=$?
[ "$code" = 1 ]

# What's never closed is reported where it opens, however much comes before it and after it.
for opener in "#999999=SOCKET('" '/*'; do
  {
    echo 'MODEL m;DATA;'
    seq -f '#%g=POINT(1,2);' 500000
    echo "$opener"
    yes "#1=SOCKET('',$,$,$); /*" | head -n 500000
  } > open

  join_models open -o out 2>&1 | grep -q '^joiner: open:500002: the file ends inside'
  cat open | join_models /dev/stdin -o out 2>&1 | grep -q 'stdin:500002: the file ends inside'
done

# Lost output is a failure.
code=0
join_models part > /dev/full 2> message || code=$?
[ "$code" = 3 ]
grep -q "can't write the model" message

# The cores don't use up the open files that the inputs need.
{ echo 'MODEL m;DATA;'; seq -f '#%g=POINT(1,2);' 9000; echo 'END;'; } > long
(ulimit -n 64; join_models $(yes long | head -n 52) -o many)
grep -q '^#468000=POINT(1000,2000);$' many
