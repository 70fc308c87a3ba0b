# Scripts source this from the project's top. It moves into a new project that has added this
# package, as a user's would, and deletes that project when the script ends.

package=$PWD
folder=$(mktemp -d)
trap 'rm -rf "$folder"' EXIT

stet new "$folder/user" tool empty
cd "$folder/user"
stet add "$package" local/snapwalk
