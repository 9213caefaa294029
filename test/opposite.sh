#!/bin/sh
# Builds and runs checks/opposite.stet. Its limits on time are for optimized code.
set -eu

stet build checks/opposite.stet -o tmp/opposite
tmp/opposite
