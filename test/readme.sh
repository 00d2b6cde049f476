#!/bin/sh
# Runs README.md's commands in order, and looks for the lines that it shows of their output.
set -eu
top=$(dirname "$0")/..

mkdir tmp
ln -s "$PROGRAM" tmp/main
cp -r "$top/example" example
sed -n 's/^    //p' "$top/README.md" > shown
commands='^(cp|echo|mv|tmp/main) '

# The example has a short contract, so the program exits with 1.
grep -E "$commands" shown | sed '/^tmp/s/$/ || [ $? = 1 ]/' > steps
sh -e steps > out

# The alerts that it shows are for other seasons.
if grep -Ev "$commands|^stet |^hiveplan: alert" shown | grep -vxFf out; then exit 1; fi
grep -q '^2027-03-08,Isuzu,' season/moves.csv
