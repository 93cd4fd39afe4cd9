#!/bin/sh
# Releases each mix in a program that has a claim of its own, which makes stet prove the package's
# claims again for its types. That takes a minute or two for each. Run it from the package's top.
exec test/mixes.sh --claim "$@"
