#!/bin/sh
# Releases and runs two programs in a project of their own, as a user would. An importer proves what
# it relies on again, by stricter rules than this project's own proof.
set -eu

package=$PWD
project=$(mktemp -d)
trap 'rm -rf "$project"' EXIT

cd "$project"
stet new . tool empty
stet add "$package" local/expiring

sed -n '/^```stet$/,/^```$/p' "$package/README.md" | grep -v '^```' > src/main.stet
stet release
test "$(out/main)" = "$(printf 'name=Ann&age=30\nname=Anna\ngone')"

sed 's|^import expiring|import local/expiring|' "$package/tests/every_call.stet" > src/main.stet
stet release
out/main
