# Sets up projects that use the package as a user's would. The other scripts read this with `.`, from
# the package's top. It has no #! line, so it isn't run as a script itself.

package=$PWD
projects=$(mktemp -d)
trap 'rm -rf "$projects"' EXIT

# Moves into a new, empty program that has added the package as README.md says to.
enter_new_project() {
  project=$(mktemp -d "$projects/userXXXXXX")
  cd "$project"
  stet new . tool empty > /dev/null
  stet add "$package" local/joins > /dev/null
}
