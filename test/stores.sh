#!/bin/sh
# At full size, numbered stores give the same leak as named ones, for at most three times the work.
set -eu
folder=$(mktemp -d)
trap 'rm -rf "$folder"' EXIT
stet build bench/stores.stet -o "$folder/stores"

# Prints how many values the calculation returned in all, and in its largest output.
cost() {
  "$folder/stores" "$@" > "$folder/report"
  grep -q '^1 leak found' "$folder/report" &&
    grep -qx -- '- From input store to the set of output columns: depends on the whole dataset.' "$folder/report" &&
    sed -n 's/^Values returned.*: //p' "$folder/report"
}

# The arguments are the numbers of records and stores, and the first store's number.
compare() {
  named=$(cost "$1" "$2")
  numbered=$(cost "$@")
  echo "$*: $numbered against $named"
  [ "${numbered% *}" -le $((3 * ${named% *})) ]
  [ "${numbered#* }" -le $((3 * ${named#* })) ]
}

compare 3000 50 1
compare 3000 50 1001
compare 10000 7 1
