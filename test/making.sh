#!/bin/sh
# Builds and runs checks/making.stet. It's too slow unoptimized, and the optimizer can change
# when a list grows.
set -eu

stet build checks/making.stet -o tmp/making
tmp/making
