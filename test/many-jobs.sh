#!/bin/sh
# Runs a long random script through the built program, and checks each row that it prints.
set -eu

"$PROGRAM" generate --jobs 100000 --seed 7 > script
"$PROGRAM" run script > out

committed=$(grep -cE '^job[0-9]+ +committed +commit in [a-z]+( +(committed|-)){4}$' out)
aborted=$(grep -cE '^job[0-9]+ +aborted +abort in [a-z]+( +(aborted|-)){4}$' out)
refused=$(grep -cE '^job[0-9]+ +refused +none( +-){4}$' out)
echo "$committed committed, $aborted aborted, $refused refused"

test $((committed + aborted + refused)) = 100000
test "$refused" = "$(grep -c 'invoicing hallmarks' script)"
test "$committed" -gt "$aborted"
