#!/bin/sh
# Runs each example in README.md with the built program.
set -eu

project=$(dirname "$0")/..
cp -R "$project/examples" .
mkdir tmp
printf '#!/bin/sh\nexec "$PROGRAM" "$@"\n' > tmp/main
chmod +x tmp/main

# An example is an indented line that starts with $, and its output is the rest of that block.
awk '/^    \$ / { count++; shown = count ".shown"; gap = ""; print substr($0, 7) > (count ".sh"); next }
/^[^ ]/ { shown = "" }
shown && $0 == "" { gap = gap "\n"; next }
shown { print gap substr($0, 5) > shown; gap = "" }' "$project/README.md"

echo "Each example prints exactly what's shown."
[ -f 1.sh ]
for example in *.sh; do
  sh "$example" 2>&1 | diff "${example%.sh}.shown" -
done
