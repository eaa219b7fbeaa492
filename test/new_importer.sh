# The importer scripts source this. It leaves them in an empty project that has added the package,
# and removes that project when they exit.

package=$PWD
project=$(mktemp -d)
trap 'rm -rf "$project"' EXIT
cd "$project"

stet new . tool empty
stet add "$package" me/matched
