# Reviews

## 2027-01-07, at bfe4573
Two bugs, both in what `--csv` refuses. No count broke a rule of SPEC.md, README.md or NOTES.md.

### Bugs
**1. `--csv` destroys a good people file whose first line has a `>` before its first address.**

    printf 'Ann Lee -> <ann@example.org> <alee@old.example>\n! <ci@x.org>\n' > people.txt
    census scan examples/january.mbox --people people.txt    # accepted
    census scan examples/january.mbox --csv people.txt       # the wrong option, by a slip

- Right: exit code 1, with people.txt as it was. Rule 7 says that people files are never
  overwritten, and README.md says that words outside angle brackets are ignored. The file is refused
  if the arrow comes after the first address. NOTES.md's "good as far as its first `>`" lets this
  one through, but that falls short of rule 7, for a file that the program itself reads.
- Seen: exit code 0, no warning, and people.txt holds the CSV.

**2. Through a link to a file that isn't there yet, a refused `--csv` still scans and saves.** This
is minor, since nothing is lost.

    ln -s run.ull counts.csv
    census scan examples/january.mbox --csv counts.csv --save run.ull

- Right: the refusal alone. NOTES.md says that a refused CSV file is reported before any input is
  read, so there's no summary and nothing is saved.
- Seen: all of the mail is read, the summary is printed and run.ull is saved. Only then comes
  `--csv and --save can't share a file`. With the link the other way round, the CSV's name is left
  holding the registers.

### Gaps for the owner to decide
Each was tried, and could hurt a user.
1. **A list that sends replies to another list has one sender, with no warning.** Fifty people
   posted with `From: NAME via Commits <commits@x.org>`, that address in List-Post,
   `Reply-To: dev@x.org`, and their own name and address in Cc. The report has 1 sender, and the
   summary has no hidden author. That follows your rule that Reply-To comes before Cc, but it's a
   usual setup for a list of commits or announcements. Should a matching name in Cc come first?
2. **Messages after a separator of an unknown form are lost, with no warning.** A mailbox of 100
   messages, each after `From ann@x Mon Jan 15 10:00:00 96`, `From MAILER-DAEMON` or
   `From 8118066241627336028`, is refused by itself. Piped in after january.mbox, it's taken for a
   body, and the summary says `read 4 messages`. Joining mailboxes in a pipe also loses the first
   message after one that has no last line feed. Should README.md advise against joining them?
3. **`--csv` replaces mail and people files that it doesn't recognize,** which is NOTES.md's first
   question. It replaced a tar of mailboxes, one `.eml` message, an MMDF mailbox, a mailbox with a
   stray first line, a people file with a Latin-1 name on its first line, and one that so far had
   only comments. Replacing only an empty file or an earlier CSV would save all of these.
4. **A subject can hold a formula after a semicolon.** `x;=1+1;y` is written without quotes, as the
   ticket asks. A spreadsheet that splits at semicolons, as many in Europe do, would get a cell
   `=1+1`. No spreadsheet was tried. Should a field with a semicolon be quoted too?
5. **A separator's date isn't read if it has a zone's name or no seconds,** as in
   `From ann@x Mon Jan 15 10:00:00 EST 1996`. With no Date field, the message is `undated`, and the
   summary says so.

These gaps, which you've already accepted, are as NOTES.md says: a pasted patch counts as mail, a
reply with no References can split a thread, a cut at a line's end isn't seen, and `'ann@x'` and
`YILMAZ` are each a second person.

### What was tried
- A generated archive of 3,000 threads and 39 months, in three overlapping mailboxes (336,000
  messages), with tags, capitals, masks, 10,000 aliases and a robot. Of 6,080 ranges, 6,073 held the
  exact count. Merging its runs, out of order and with a repeat, gave one run's report, CSV and
  saved file, byte for byte. Python's CSV reader got the report's rows, numbers and subjects.
- Some 250 odd addresses, lists, dates, separators, IDs, charsets and subjects, and 100,000 damaged
  copies of january.mbox. There was no panic, and no row or column was added to the CSV.
- Headers of 8 MB that repeat one troublesome token. Each took under a second.
- `--csv` and `--save` with links, devices, closed streams, a limit on file size, an interrupt, six
  runs at once, saved files that were cut or doubled, and the program's own output as its input.
- Not tried: files that the user may not write, since the review ran as root.
