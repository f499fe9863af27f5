#!/bin/sh
# Runs the older Python programs' own tests.
set -e
python3 -B -m unittest discover --start-directory "$(dirname "$0")/../legacy"
