#!/bin/sh
# Runs test/waits.py on a month of the largest tables, each with 200,000 entries that all share.
#
# It takes about 20 minutes and 12 GB of disk. Run it in an empty folder, with PROGRAM and PORT set
# as for test/'s scripts.
exec "$(dirname "$0")/../test/waits.py" 744 200000
