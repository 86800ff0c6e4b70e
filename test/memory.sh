#!/bin/sh
# Opens 1,000 folders of 10,000 rows in turn. The program checks that it needs under 50 MB, and it
# would take 750 MB if each folder kept the room for the rows that it once had.
. test/common.sh

build folders
for mode in lapse lapse_under_headings close move; do
  "$work/folders" "$mode"
done
