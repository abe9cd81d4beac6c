#!/bin/sh
# Reads from pipes, and writes to pipes, to other streams and to a full disk.
. "$(dirname "$0")/checks.sh"

an_input_may_be_a_pipe() {
  mkfifo pipe
  cat "$demo/plumbing.model" > pipe &
  cat "$demo/wiring.model" | join_models "$demo/structure.model" pipe /dev/stdin -o piped
  wait
  diff "$demo/joined.model" piped
}

the_output_may_be_a_pipe() {
  mkfifo pipe
  cat pipe > through &
  join_demo -o pipe
  wait
  diff "$demo/joined.model" through
}

write_open_model() { { echo 'MODEL m;DATA;/* never closed'; yes 'END;' | head -n "$1"; } > open; }

# On standard error, the message comes after the last line of the output.
fails_visibly() {
  trying "$lines lines to $1, for $stream"
  exits_with 1 join_models open -o "$1"
  wait
  [ "$(grep -v '^joiner: ' through | tail -n 1)" = "JOIN FAILED" ]
}

# It doesn't end as a whole model does, however much was sent, and however the stream is named.
a_failed_join_ends_a_stream_visibly() {
  mkfifo pipe
  for lines in 1 100000; do
    write_open_model $lines
    stream=pipe
    for name in $(names_for $stream); do
      cat pipe > through &
      fails_visibly "$name" 2> message
    done

    for stream in /dev/stdout /dev/fd/1 /proc/self/fd/1; do
      for name in $(names_for $stream); do fails_visibly "$name" > through 2> message; done
    done

    stream=/dev/stderr
    for name in $(names_for $stream); do fails_visibly "$name" 2> through; done

    stream=/dev/fd/3
    for name in $stream /dev/./fd/3; do fails_visibly "$name" 3> through 2> message; done

    stream=/proc/self/fd/3  # as zsh names >(command)
    for name in $(names_for $stream); do
      trying "$lines lines to $name, for $stream"
      cat pipe > through &
      { join_models open -o "$name" 2> message || [ $? = 1 ]; } 3> pipe
      wait
      [ "$(tail -n 1 through)" = "JOIN FAILED" ]
    done
  done
}

a_failed_join_leaves_a_file_as_it_was() {
  for lines in 1 100000; do
    write_open_model $lines
    for name in $(names_for kept); do
      trying "$lines lines to $name"
      echo old > kept
      if join_models open -o "$name" 2> message; then exit 1; fi
      [ "$(cat kept)" = old ]
    done
  done
}

lost_output_is_a_failure() {
  join_models "$demo/structure.model" "$demo/plumbing.model" -o part
  exits_with 3 join_models part > /dev/full 2> message
  grep -q "can't write the model" message
}

run_checks \
  an_input_may_be_a_pipe \
  the_output_may_be_a_pipe \
  a_failed_join_ends_a_stream_visibly \
  a_failed_join_leaves_a_file_as_it_was \
  lost_output_is_a_failure
