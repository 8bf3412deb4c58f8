# Reviews
Each describes the program as it was then. What the two below found has since been fixed, or has
been accepted as a limit that NOTES.md or README.md gives.

## 2027-01-07, at bfe4573
Two bugs, both in what `--csv` refuses. No count broke a rule of SPEC.md, README.md or NOTES.md.

### Bugs
**1. `--csv` destroys a good people file whose first line has a `>` before its first address.**

    printf 'Ann Lee -> <ann@example.org> <alee@old.example>\n! <ci@x.org>\n' > people.txt
    census scan examples/january.mbox --people people.txt    # accepted
    census scan examples/january.mbox --csv people.txt       # the wrong option, by a slip

- Right: exit code 1, with people.txt as it was. Rule 7 says that people files are never
  overwritten, and README.md says that words outside angle brackets are ignored. The file is refused
  if the arrow comes after the first address. NOTES.md's "good as far as its first `>`" lets this
  one through, but that falls short of rule 7, for a file that the program itself reads.
- Seen: exit code 0, no warning, and people.txt holds the CSV.

**2. Through a link to a file that isn't there yet, a refused `--csv` still scans and saves.** This
is minor, since nothing is lost.

    ln -s run.ull counts.csv
    census scan examples/january.mbox --csv counts.csv --save run.ull

- Right: the refusal alone. NOTES.md says that a refused CSV file is reported before any input is
  read, so there's no summary and nothing is saved.
- Seen: all of the mail is read, the summary is printed and run.ull is saved. Only then comes
  `--csv and --save can't share a file`. With the link the other way round, the CSV's name is left
  holding the registers.

### Gaps for the owner to decide
Each was tried, and could hurt a user.
1. **A list that sends replies to another list has one sender, with no warning.** Fifty people
   posted with `From: NAME via Commits <commits@x.org>`, that address in List-Post,
   `Reply-To: dev@x.org`, and their own name and address in Cc. The report has 1 sender, and the
   summary has no hidden author. That follows your rule that Reply-To comes before Cc, but it's a
   usual setup for a list of commits or announcements. Should a matching name in Cc come first?
2. **Messages after a separator of an unknown form are lost, with no warning.** A mailbox of 100
   messages, each after `From ann@x Mon Jan 15 10:00:00 96`, `From MAILER-DAEMON` or
   `From 8118066241627336028`, is refused by itself. Piped in after january.mbox, it's taken for a
   body, and the summary says `read 4 messages`. Joining mailboxes in a pipe also loses the first
   message after one that has no last line feed. Should README.md advise against joining them?
3. **`--csv` replaces mail and people files that it doesn't recognize,** which is NOTES.md's first
   question. It replaced a tar of mailboxes, one `.eml` message, an MMDF mailbox, a mailbox with a
   stray first line, a people file with a Latin-1 name on its first line, and one that so far had
   only comments. Replacing only an empty file or an earlier CSV would save all of these.
4. **A subject can hold a formula after a semicolon.** `x;=1+1;y` is written without quotes, as the
   ticket asks. A spreadsheet that splits at semicolons, as many in Europe do, would get a cell
   `=1+1`. No spreadsheet was tried. Should a field with a semicolon be quoted too?
5. **A separator's date isn't read if it has a zone's name or no seconds,** as in
   `From ann@x Mon Jan 15 10:00:00 EST 1996`. With no Date field, the message is `undated`, and the
   summary says so.

These gaps, which you've already accepted, are as NOTES.md says: a pasted patch counts as mail, a
reply with no References can split a thread, a cut at a line's end isn't seen, and `'ann@x'` and
`YILMAZ` are each a second person.

### What was tried
- A generated archive of 3,000 threads and 39 months, in three overlapping mailboxes (336,000
  messages), with tags, capitals, masks, 10,000 aliases and a robot. Of 6,080 ranges, 6,073 held the
  exact count. Merging its runs, out of order and with a repeat, gave one run's report, CSV and
  saved file, byte for byte. Python's CSV reader got the report's rows, numbers and subjects.
- Some 250 odd addresses, lists, dates, separators, IDs, charsets and subjects, and 100,000 damaged
  copies of january.mbox. There was no panic, and no row or column was added to the CSV.
- Headers of 8 MB that repeat one troublesome token. Each took under a second.
- `--csv` and `--save` with links, devices, closed streams, a limit on file size, an interrupt, six
  runs at once, saved files that were cut or doubled, and the program's own output as its input.
- Not tried: files that the user may not write, since the review ran as root.

## 2027-01-07, second review, at c9c6e57
This one looked where the first didn't, mostly at how other programs write mail. It found two more
bugs, and each gives a wrong count with no warning. The two above aren't fixed yet. The inputs use
this function, which makes a message of each header that it's given:

    mbox() { printf 'From x Mon Jan 15 10:00:00 2024\n%b\n\n' "$@"; }

### Bugs
**1. If an address hides its `@` other than by ` at `, a plus-tag splits one person or joins two.**
Mailman translates the mask, so a Spanish list's archive has `ann en x.org`. That's from memory,
since no real archive was at hand.

    mbox 'From: ann en x.org (Ann)' 'From: ann+lists en x.org (Ann)' | census scan -
    mbox 'From: ann+a en x.org (Ann)' 'From: ann+b en y.org (Another)' | census scan -

- Right: 1 sender, and then 2. SPEC.md and rule 1 say that a plus-tag alone never makes two people,
  and rule 2 keeps different domains apart. Without the tags, both answers are right. README.md says
  that this case isn't proved, but nothing says that the rules fail for it.
- Seen: 2 senders, and then 1. The split also happens with ` на `, ` op `, ` em `, ` ＠ ` and `(a)`.

**2. A list isn't recognized by a second address in List-Post, or by a masked one.**

    post='List-Post: <mailto:dev@lists.x.org>, <mailto:dev@x.org>'
    mbox "From: Ann <dev@x.org>\nReply-To: ann@y.org\n$post" \
      "From: Bo <dev@x.org>\nReply-To: bo@y.org\n$post" | census scan -
    mbox "From: ann@y.org\nTo: dev@x.org\n$post" | census scan -

- Right: 2 senders, and then 1 participant, as when the two links are swapped. RFC 2369 allows
  several links. NOTES.md says that the address in List-Post isn't a recipient, that the author is
  taken from Reply-To if it's in From, and that a list is a person if List-Post "doesn't name" it.
- Seen: 1 sender and no hidden author, and then 2 participants. It's the same with
  `List-Post: <mailto:dev at x.org>`, though NOTES.md says that this address is `dev@x.org`.

### Gaps for the owner to decide
Each was tried, and could hurt a user. None breaks what NOTES.md says.
1. **`merge --save *.ull` destroys the first file,** and prints counts that lack it, with exit
   code 0. With feb.ull and jan.ull, both end up holding January. NOTES.md has `--csv` refuse this
   slip. Should `merge --save` refuse to replace registers that the new ones don't include?
2. **Some lists still have one sender, with no warning.** Twenty authors counted as one in each of:
   - a post through two lists, with `X-Original-From: Ann via Sub <sub@x.org>` and Ann in Reply-To;
   - `From: "Ann" (via dev Mailing List) <dev-request@x.org>`, where List-Post names `dev@x.org`;
   - `From: Ann <dev@x.org>` with `List-Post: dev@x.org` or `<dev@x.org>`.

   Should ` via ` in the moved author, or `(via ` in From, mark the author as hidden?
3. **A robot's plus-tag makes its owner a robot.** `! <ann+ci@x.org>` leaves out all of Ann's own
   mail too. The only sign is the number that's left out. Should a robot with a tag get a warning?
4. **A line of a people file can be misread with no warning.** After a no-break space, or the
   byte-order mark that `cat a b` leaves in the middle, `! <ci@x.org>` names no robot. And
   `! <ci@x.org, bot@x.org>` and `! <*@x.org>` are accepted, and match neither. Should they be
   refused?
5. **A Date that can't be read moves a message to its separator's month, and the summary doesn't say
   so.** That happened to `2020-03-05 10:00:00`, `31 Mar 2020 23:30:00-0500` and
   `Di, 5 Mai 2020 10:00:00 +0200`. A separator may hold the day of an export, or January 1970.
   Should the summary count these messages?
6. **A `+` that isn't a tag joins different people.** Two of Exchange's
   `IMCEAEX-_O=CORP_OU=EXCHANGE+20ADMINISTRATIVE+20GROUP_CN=RECIPIENTS_CN=NAME@corp.com` are one
   person, as are `FAX=+1555@gw.x` and `FAX=+1666@gw.x`. A people file can't part them.
7. **A raw ISO-2022-JP name in a multipart message makes false senders.** The header names no
   charset there, so `山田実 <ann@x.org>` is two senders, neither of them Ann, and a raw subject is
   unreadable. The same header is read well in a plain message.
8. **Threads can be joined or split with no warning.** Elm's placeholder `In-Reply-To: <no.id>` is
   taken for a thread's ID, so unrelated replies share a row. A reply whose parent's ID has no angle
   brackets, or is in an encoded word, starts its own thread.
9. **Ordinary prose can begin a message,** if bodies aren't quoted. The line
   `From 9:00 to 17:00 on 5 March 2024 the server is down.` adds a message and an `undated` row of
   zeros. NOTES.md says that such a line has to look "just like a separator".
10. **Lines that end in CR CR LF split people,** as after a second conversion for Windows. Such a
    copy of january.mbox has 5 participants for 4, since `dev@x` with a CR after it isn't `dev@x`.

### What else was tried, and held
- 3,000 list posts with odd names, which Python quoted and encoded, folded at random. Each saved the
  same registers as its plain form. So too, 20,000 subjects that Python encoded read back exactly.
- Exact counts at 14 sizes of thread, up to 10,000 people, and 6 sizes of month, up to 30,000, with
  300 to 2,000 rows of each. At every size, at least 96% of the ranges held the count.
- Dates from year 0 to 19100, through `--save` and `merge`, and subjects in 18 charset labels.
- A pipe that gives a byte at a time, and a separator or a field at each offset around 64 KB.
- A mailbox that was replaced, deleted or added to during a scan, which was counted as it had been,
  and one that was emptied, which was refused.
- 20,000 mailboxes, 20,000 saved files and a line of a million aliases, each in under 2 seconds, and
  60 MB of each of ten troublesome patterns, in a body and in a header, each in under 8 seconds.
- Still not tried: files that the user may not write, and a real spreadsheet.
