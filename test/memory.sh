#!/bin/sh
# A damaged line of 20 million commas takes about the memory that as many zero bytes do.
set -eu

if ! env time -f %M true 2> /dev/null; then
  echo "measuring memory takes GNU time" > "$SKIP_FILE"
  exit 0
fi

# Saves the report in NAME, and the peak memory in NAME.kb, for a line of this byte.
measure() {
  {
    echo rpm,load,coolant_c,stft1,ltft1
    head -c 20000000 /dev/zero | tr '\0' "$2"
    printf '\n800,20,90,1,2\n'
  } > log.csv
  env time -f %M -o "$1.kb" "$PROGRAM" log.csv > "$1"
}

measure zeros '\0'
measure commas ,
grep -qF 'Used 1 of 2 rows. Set aside: 1 damaged (first at log.csv:2).' commas
diff zeros commas

echo "zeros took $(cat zeros.kb) KB, and commas $(cat commas.kb) KB"
[ "$(cat commas.kb)" -le "$(($(cat zeros.kb) * 5 / 4))" ]
