#!/bin/sh
# Proves an importer's claim for every type of key that README.md lists. That takes some minutes, so
# the gate leaves it out. Run it from the project's top after a change to the claims or their proofs.
set -u

status=0
for key in Text Int Size Bool Char u8 u16 u32 u64 i8 i16 i32 i128 \
  Side Item Cell '(Int, Text)' 'Int?' 'u8?' 'List<u8>' '[u8; 4]'
do
  if report=$(test/key_types.sh "$key" 2>&1); then
    echo "$key: proved"
  else
    echo "$key: $(echo "$report" | tail -n 1)"
    status=1
  fi
done

exit $status
