#!/bin/sh
# Tests the built program, $PROGRAM, on a real pipe and real files. It runs in an empty folder.
set -eu

examples=$(dirname "$0")/../examples

"$PROGRAM" scan "$examples/january.mbox" > from_file
grep -Eq '^2024-01 +3 +3-4 +4 +4-5$' from_file

gzip < "$examples/january.mbox" | gzip -d | "$PROGRAM" scan - > from_pipe
diff from_file from_pipe

code=0
"$PROGRAM" scan missing 2> err || code=$?
[ "$code" = 1 ]
grep -qF 'missing: no such file or folder' err

"$PROGRAM" scan "$examples/january.mbox" --save january.ull > /dev/null
"$PROGRAM" scan "$examples/february.mbox" --save february.ull > /dev/null
"$PROGRAM" merge february.ull january.ull > merged
"$PROGRAM" scan "$examples/january.mbox" "$examples/february.mbox" | diff - merged
grep -Eq '^all +4 +4-5 +4 +4-5$' merged

# A people file can come through a pipe too.
echo '! <ann@example.org>' | "$PROGRAM" scan "$examples/january.mbox" --people /dev/stdin \
  --save january.ull 2> err > /dev/null
grep -q 'left out$' err

# A CSV goes through a link, and the link stays.
ln -s counts.csv latest.csv
"$PROGRAM" merge february.ull --csv latest.csv > /dev/null
"$PROGRAM" merge february.ull --csv - | diff - counts.csv
[ -L latest.csv ]

# Takes the name for --csv, and then the other arguments.
csv_is_refused() {
  code=0
  "$PROGRAM" --csv "$@" > out 2> err || code=$?
  [ "$code" = 1 ]
  [ ! -s out ]
  grep -qF "census: $1: " err
}

# It never replaces an archive, however that's reached.
cp "$examples/january.mbox" mail
ln -s mail soft
ln mail hard
gzip < mail > mail.gz
csv_is_refused soft scan mail
csv_is_refused hard scan mail
csv_is_refused mail scan - < mail
gzip -d < mail.gz | csv_is_refused mail.gz scan -
diff mail "$examples/january.mbox"
gzip -d < mail.gz | diff - mail

# Nor does it replace what --save has just written, by a link that led nowhere at the start.
ln -s new.ull dangling
csv_is_refused dangling scan mail --save new.ull
"$PROGRAM" merge new.ull | diff - from_file

mkdir folder
mkfifo pipe
csv_is_refused folder scan mail
csv_is_refused pipe scan mail

# --save refuses whatever isn't a plain file, but a CSV may be thrown away.
for name in folder pipe /dev/null; do
  code=0
  "$PROGRAM" scan mail --save $name > out 2> err || code=$?
  [ "$code" = 1 ]
  [ ! -s out ]
  [ "$(cat err)" = "census: $name: --save only replaces a file of saved registers" ]
done
"$PROGRAM" scan mail --csv /dev/null | diff - from_file

# Of eight merges at once into a new file, each with its own sender, only one may succeed.
for n in 1 2 3 4 5 6 7 8; do
  printf 'From -\nFrom: user%s@x.org\n\n' $n | "$PROGRAM" scan - --save user$n.ull > /dev/null 2>&1
done
for n in 1 2 3 4 5 6 7 8; do
  ("$PROGRAM" merge user$n.ull --save total.ull > /dev/null 2>&1 && echo $n >> winners) &
done
wait
[ "$(wc -l < winners)" -eq 1 ]
cmp total.ull "user$(cat winners).ull"

# The lock leaves the new file with the usual permissions, and a link stays a link.
[ "$(ls -l total.ull | cut -c 1-10)" = "$(ls -l user1.ull | cut -c 1-10)" ]
ln -s linked.ull link.ull
"$PROGRAM" merge user1.ull --save link.ull > /dev/null
[ -L link.ull ]
cmp linked.ull user1.ull
