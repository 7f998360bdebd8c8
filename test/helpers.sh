# Helpers for the scripts that kill or stall the built program. This file isn't run by itself.

# Succeeds if strace can run. Otherwise it reports that the script left something out, as $1 says.
has_strace() {
  strace true 2> /dev/null && return
  echo "strace can't run here, so $1" > "$SKIP_FILE"
  return 1
}

# kill_at_each CALL PREPARE CHECK ARGUMENT...
#
# Runs the program and kills it as it begins its first system call named CALL, then its second, and
# so on, until a run succeeds. PREPARE is called before each run, and CHECK after it, with the exit
# code. Sets `kills` to the number of runs that were killed.
kill_at_each() {
  call=$1 prepare=$2 check=$3 kills=0
  shift 3
  while true; do
    "$prepare"
    code=0
    strace -f -e "inject=$call:signal=KILL:when=$((kills + 1))" "$PROGRAM" "$@" \
      > /dev/null 2>&1 || code=$?
    "$check" "$code"
    case $code in
      0) return 0 ;;
      137) kills=$((kills + 1)) ;;
      *) echo "$*: exit code $code, after $kills kills at $call"; exit 1 ;;
    esac
  done
}

expect_some_kills() {
  [ "$kills" -gt 0 ] || { echo "no run was killed at $call"; exit 1; }
}
