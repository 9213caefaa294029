#!/bin/sh
# Builds and runs bench/saving.stet. Its limits on time are for optimized code, which a .stet script
# doesn't get.
set -eu

stet build bench/saving.stet -o tmp/saving
tmp/saving
