#!/bin/sh
# Releases each of the package's calls alone, which takes some minutes. Run it from the package's
# folder.
exec test/release.sh --each-call
