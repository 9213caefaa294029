#!/bin/sh
# Runs checks/large.stet, without optimizing it.
set -eu

stet run checks/large.stet
