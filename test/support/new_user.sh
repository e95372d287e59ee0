# A script reads this with `.` to carry on in a new project that has added the package, as a user's
# would. The project is removed when the script ends. $package is the package's own folder.

package=$PWD
folder=$(mktemp -d)
trap 'rm -rf "$folder"' EXIT
stet new "$folder/user" tool empty
cd "$folder/user"
stet add "$package" acme/multisort
rm -f src/*.tests
