#!/bin/sh
# Runs checks/memory.stet, without optimizing it.
set -eu

stet run checks/memory.stet
