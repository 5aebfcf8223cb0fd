#!/bin/sh
# Runs three of test/large.py's scenes on $PROGRAM with twice as many services, and then all of them
# on other regions. It takes over a minute.
set -eu
large="$(dirname "$0")/../test/large.py"
python3 "$large" --services 8000 --only shapes cut_chain
python3 "$large" --services 4000 --only all_trade_offs
python3 "$large" --seed 2
