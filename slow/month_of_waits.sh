#!/bin/sh
# Runs test/waits.py and test/abandoned.py on a month of the largest tables, each with 200,000
# entries that all share.
#
# It takes about 11 minutes and 12 GB of disk. Run it in an empty folder, with PROGRAM and PORT set
# as for test/'s scripts.
set -e
for script in waits.py abandoned.py; do "$(dirname "$0")/../test/$script" 744 200000; done
