#!/bin/sh
# Releases README.md's example in a project of its own, as a user would. An importer proves the
# package's `proved require` lines again, by stricter rules than this project's own proof.
set -eu

package=$PWD
project=$(mktemp -d)
trap 'rm -rf "$project"' EXIT

cd "$project"
stet new . tool empty
stet add "$package" local/expiring

sed -n '/^```stet$/,/^```$/p' "$package/README.md" | grep -v '^```' > src/main.stet
stet release
