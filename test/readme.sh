#!/bin/sh
# Adds the package to a new project, as README.md says to, and runs the README's examples there. Each
# has to print what the comments on its Console.print lines show, and the last has to be proved.
set -eu

. test/user_project.sh
enter_new_project

for number in 1 2 3; do
  awk -v wanted="$number" '
    /^```/ { inside = $0 == "```stet" && ++seen == wanted; next }
    inside
  ' "$package/README.md" > src/main.stet

  expected=$(sed -n 's|^ *Console\.print(.*)  // ||p' src/main.stet)
  if [ -z "$expected" ]; then
    echo "README.md has no example $number that shows its output" >&2
    exit 1
  fi

  printed=$(stet run)
  if [ "$printed" != "$expected" ]; then
    echo "README.md's example $number printed '$printed', and not '$expected'" >&2
    exit 1
  fi
done

# A project with any claim proves the package's again for its own types, without proofs/found.
echo 'claim Inbox.parcels != Inbox.couriers' >> src/main.stet
stet prove --thorough
