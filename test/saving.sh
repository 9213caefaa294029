#!/bin/sh
# Builds and runs checks/saving.stet. Its limits on time are for optimized code.
set -eu

stet build checks/saving.stet -o tmp/saving
tmp/saving
