#!/bin/sh
# Tests the built program, $PROGRAM, on a real pipe and real files. It runs in an empty folder.
set -eu

examples=$(dirname "$0")/../examples

"$PROGRAM" scan "$examples/january.mbox" > from_file
grep -Eq '^2024-01 +3 +3-4 +4 +4-5$' from_file

gzip < "$examples/january.mbox" | gzip -d | "$PROGRAM" scan - > from_pipe
diff from_file from_pipe

code=0
"$PROGRAM" scan missing 2> err || code=$?
[ "$code" = 1 ]
grep -qF 'missing: no such file or folder' err

"$PROGRAM" scan "$examples/january.mbox" --save january.ull > /dev/null
"$PROGRAM" scan "$examples/february.mbox" --save february.ull > /dev/null
"$PROGRAM" merge february.ull january.ull > merged
"$PROGRAM" scan "$examples/january.mbox" "$examples/february.mbox" | diff - merged
grep -Eq '^all +4 +4-5 +4 +4-5$' merged

# A people file can come through a pipe too.
echo '! <ann@example.org>' | "$PROGRAM" scan "$examples/january.mbox" --people /dev/stdin \
  --save january.ull 2> err > /dev/null
grep -q 'left out$' err
