#!/bin/sh
# Runs test/tangled.py on $PROGRAM with 30 drawn regions. It takes several minutes.
exec python3 "$(dirname "$0")/../test/tangled.py" 30
