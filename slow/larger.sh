#!/bin/sh
# Runs test/large.py on $PROGRAM with twice as many services. It takes over a minute.
exec python3 "$(dirname "$0")/../test/large.py" 8000
