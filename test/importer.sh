#!/bin/sh
# Releases and runs two programs in a project of their own, as a user would. An importer proves what
# it relies on again, by stricter rules than this project's own proof.
set -eu

. test/support/enter_new_project.sh

sed -n '/^```stet$/,/^```$/p' "$package/README.md" | grep -v '^```' > src/main.stet
stet release
test "$(out/main)" = "$(printf 'name=Ann&age=30\nname=Anna\ngone')"

sed 's|^import expiring|import local/expiring|' "$package/demo/every_call.stet" > src/main.stet
stet release
out/main
