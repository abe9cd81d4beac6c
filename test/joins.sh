#!/bin/sh
# Joins the demo, and some long models.
. "$(dirname "$0")/checks.sh"

the_demo_is_joined_with_its_warning() {
  join_demo > joined 2> message
  diff "$demo/joined.model" joined
  grep -q "wiring.model: FLOOR 'First' is 2 mm above the one in .*structure.model$" message
}

the_move_in_the_readme_lines_that_floor_up() {
  join_demo --move 3=120m,-45.5m,-2mm > moved 2> message
  grep -q '^#10=POINT(124200,-45380);$' moved
  [ "$(cat message)" = "joiner: wrote 11 entities, and merged 3 shared definitions" ]
}

a_joined_model_can_be_joined_in_its_turn() {
  join_models "$demo/structure.model" "$demo/plumbing.model" -o part
  join_models part "$demo/wiring.model" -o whole
  diff "$demo/joined.model" whole
}

# However much comes before it and after it.
what_is_never_closed_is_reported_where_it_opens() {
  for opener in "#999999=SOCKET('" '/*'; do
    trying "$opener"
    {
      echo 'MODEL m;DATA;'
      seq -f '#%g=POINT(1,2);' 500000
      echo "$opener"
      yes "#1=SOCKET('',$,$,$); /*" | head -n 500000
    } > open

    join_models open -o out 2>&1 | grep -q '^joiner: open:500002: the file ends inside'
    cat open | join_models /dev/stdin -o out 2>&1 | grep -q 'stdin:500002: the file ends inside'
  done
}

the_cores_leave_open_files_for_the_inputs() {
  { echo 'MODEL m;DATA;'; seq -f '#%g=POINT(1,2);' 9000; echo 'END;'; } > long
  (ulimit -n 64; join_models $(yes long | head -n 52) -o many)
  grep -q '^#468000=POINT(1000,2000);$' many
}

run_checks \
  the_demo_is_joined_with_its_warning \
  the_move_in_the_readme_lines_that_floor_up \
  a_joined_model_can_be_joined_in_its_turn \
  what_is_never_closed_is_reported_where_it_opens \
  the_cores_leave_open_files_for_the_inputs
