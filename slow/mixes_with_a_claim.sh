#!/bin/sh
# Releases each mix in a program that has a claim of its own, which makes stet prove the package's
# claims again for its types. That takes a few minutes for each. Run it from the package's top, after
# any change to the proofs, since the package's own proof passes without steps that these need.
exec test/mixes.sh --claim "$@"
