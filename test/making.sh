#!/bin/sh
# Builds and runs bench/making.stet. It's too slow unoptimized, and the optimizer can change when a
# list grows.
set -eu

stet build bench/making.stet -o tmp/making
tmp/making
