#!/bin/sh
# Tries the built program, $PROGRAM, on real files. It runs in an empty folder.
set -eu

mkdir store
printf 'time,receipt,product,units\n2027-01-04 09:30,1,tea,2\n' > store/sales.csv
printf 'time,product,units\n2027-01-05 07:00,tea,6\n' > store/deliveries.csv
printf 'time,product,units\n2027-01-04 08:00,tea,12\n' > store/counts.csv
"$PROGRAM" stock store > out
grep -q '^tea  *16$' out

code=0
"$PROGRAM" stock missing 2> err || code=$?
test "$code" = 2
grep -qF 'missing/sales.csv: no such file or folder' err
