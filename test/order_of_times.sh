#!/bin/sh
# A deadline and the current time have one type, and a caller who swaps them loses items. So this
# checks that every call takes them in one order, and that a save has no room for them in the other.
set -eu

. test/support/enter_new_project.sh
status=0

# No function in any of the package's files takes another time after `now`. If this finds no
# function with a `now` at all, grep fails and so does the script.
find "$package" -path "$package/tmp" -prune -o -name '*.stet' -exec cat {} + \
  | tr -d '\n' | grep -o 'fn [^({]*([^)]*now: MonotonicTime[^)]*)' > signatures
if grep 'now: MonotonicTime.*MonotonicTime' signatures; then
  echo "those take another time after now"
  status=1
fi

compiles() {
  cat > src/main.stet <<END
import local/expiring { Arena }

fn main() {
  var arena = Arena.new(16)
  now = Clock.monotonic()
  form = arena.allocate("ann", now + 10m, now)
  arena.$1(form, "anna", $2)
}
END
  stet check > check.log 2>&1
}

for save in replace append; do
  compiles $save now || { cat check.log; status=1; }
  for times in 'now, now + 20m' 'now, deadline: now + 20m' 'now: now, deadline: now + 20m'; do
    if compiles $save "$times"; then
      echo "$save compiles with: $times"
      status=1
    fi
  done
done

exit $status
