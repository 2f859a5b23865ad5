# A script sources this to move to a temporary project that has added the package, as a user's
# would. The package's own folder is then $package.
package=$PWD
project=$(mktemp -d)
trap 'rm -rf "$project"' EXIT

cd "$project"
stet new . tool empty > /dev/null
stet add "$package" local/expiring > /dev/null
