#!/bin/sh
# Builds and runs checks/selects.stet, which takes about 3 GB. Run it from the top of the package.
set -eu

stet build checks/selects.stet -o tmp/selects
tmp/selects
