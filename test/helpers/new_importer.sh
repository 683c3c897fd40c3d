# For a script to source, from the project's top. It adds the package to a new program, as a user
# would, and changes to that program's folder, which is removed on exit.

package=$PWD
program=$(mktemp -d)
trap 'rm -rf "$program"' EXIT
cd "$program"
stet new . tool empty >/dev/null
stet add "$package" nets/petri >/dev/null
