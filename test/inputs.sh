#!/bin/sh
# Checks that no input is harmed, however the output or a message gets to it.
. "$(dirname "$0")/checks.sh"

a_link_does_not_hide_that_the_output_is_an_input() {
  join_models "$demo/structure.model" "$demo/plumbing.model" -o part
  ln -s part link
  exits_with 2 join_models part -o link 2> message
  grep -q 'the output would replace part' message
}

is_refused() {
  code=0
  "$PROGRAM" -s schema first /dev/stdin "$@" < second || code=$?
  cmp schema "$demo/building.schema" >&2
  cmp first "$demo/structure.model" >&2
  cmp second "$demo/plumbing.model" >&2
  [ "$code" = 2 ]
}

no_output_or_message_gets_into_an_input() {
  cat "$demo/building.schema" > schema
  cat "$demo/structure.model" > first
  cat "$demo/plumbing.model" > second
  for input in schema first second; do
    ln -f $input hard
    for name in $(names_for $input) hard; do
      trying "$input as $name"
      is_refused -o "$name"
      is_refused >> "$name"
      is_refused 1<> "$name"
      is_refused -o /dev/stdout >> "$name"
      is_refused -o /dev/fd/3 3<> "$name"
      is_refused -o out 2>> "$name"
      is_refused >> "$name" 2>&1
    done 2> message
  done
}

# It isn't harmed by being both, as a terminal may be. This one is just an empty model.
a_device_may_be_both_input_and_output() {
  exits_with 1 join_models /dev/stdin < /dev/null > /dev/null 2> message
}

run_checks \
  a_link_does_not_hide_that_the_output_is_an_input \
  no_output_or_message_gets_into_an_input \
  a_device_may_be_both_input_and_output
