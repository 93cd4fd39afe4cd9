#!/bin/sh
# Adds the package to a new project, as README.md says to, and runs the README's example there. The
# example has to print what the comment on its Console.print line shows.
set -eu

package=$PWD
project=$(mktemp -d)
trap 'rm -rf "$project"' EXIT
cd "$project"

stet new . tool empty
stet add "$package" local/joins
sed -n '/^```stet$/,/^```$/p' "$package/README.md" | sed '/^```/d' > src/main.stet

expected=$(sed -n 's|^ *Console\.print(.*)  // ||p' src/main.stet)
if [ -z "$expected" ]; then
  echo "README.md has no example that shows its output" >&2
  exit 1
fi

printed=$(stet run)
if [ "$printed" != "$expected" ]; then
  echo "README.md's example printed '$printed', and not '$expected'" >&2
  exit 1
fi
