# What the shell scripts here share. They try the built program, $PROGRAM.

demo=$(cd "$(dirname "$0")/../demo" && pwd)

join_models() { "$PROGRAM" -s "$demo/building.schema" "$@"; }

join_demo() {
  join_models "$demo/structure.model" "$demo/plumbing.model" "$demo/wiring.model" "$@"
}

# Runs the command after the code, and fails unless it exits with that.
exits_with() {
  wanted=$1 code=0
  shift
  "$@" || code=$?
  [ "$code" = "$wanted" ]
}

# Prints the name, another spelling of it, a link to it and a link to that.
names_for() {
  ln -sf "$1" near
  ln -sf near far
  echo "$1" "$(dirname "$1")/./$(basename "$1")" near far
}

# Says which of its cases a check is at, for the report if it fails.
trying() { echo ", with $*" > case; }

# Runs each function in a folder of its own, up to its first command that fails, and names those
# that do. Don't put one in an `if` or before `||`, where the shell would ignore `set -e`.
run_checks() {
  status=0
  for check in "$@"; do
    mkdir "$check" && : > "$check/case"
    (set -e; cd "$check"; "$check")
    if [ $? != 0 ]; then
      echo "FAILED: $check$(cat "$check/case")" >&2
      status=1
    fi
  done

  exit $status
}
