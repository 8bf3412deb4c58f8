# Notes

## Rules that must always hold
1. Nobody is counted twice because of a plus-tag, or because of case, which is folded a letter at a
   time. Normalizing an address that's already normalized leaves it unchanged. Here and in rule 2,
   a tag is what the rules below take for one, which can be too much or too little.
2. Addresses that differ in their name or their domain stay different people, unless the people file
   joins them. Then they're one person everywhere, and a robot is nobody.
3. A merge keeps the larger value in each slot, and never lowers a register. A slot's value is its
   rank: a merge keeps the larger rank, and both registers' flags for the two ranks just below it.
   So the merged byte is never below either byte, but it can be above both.
4. Merging runs that agree, in any order, gives what one run over all of the mail gives. Runs that
   disagree are never merged. Two runs agree when their people files treat every address alike.
5. The true count is inside the printed range about 19 times in 20.
6. Memory holds the registers, the people files and one message, however large the archive is. Every
   month and thread has its own registers, so memory grows with the number of months and threads,
   and never with the number of messages or of people in them.
7. My archive and my people files are never overwritten, and an unreadable file never passes for a
   whole one. A saved file that's damaged or cut short is refused. A mailbox that stops in the
   middle of a line is never counted without a warning, but other damage to a mailbox may go unseen.
8. Being in Cc makes someone a sender only when the list's From gives their name.
9. A message whose author is known to be hidden is never counted without a warning.
10. A subject of ordinary text is readable in the report, however it was folded, after `scan` and
    after `merge`, if its charset is known.
11. No subject or ID can add a line to the report, or control the terminal. Nor can one add a row or
    a column to the CSV, when that's split at commas alone.
12. The CSV has the same rows and numbers as the report.
13. `--csv` never replaces anything but an empty file or an earlier CSV.
14. `merge --save` never loses anything from the file that it replaces.
15. No address in List-Post's links is a recipient, or passes unwarned for an author.

## Other rules that a user would notice
- A participant is anyone who wrote a message or was sent one. Senders are also counted by
  themselves, for both months and threads.
- Each estimate is made by itself. So now and then a thread shows one participant fewer than it has
  senders, and a thread can show more people than `all`.
- A plus-tag runs from the first `+` to the last `@`. A `+` that begins an address is part of its
  name, as in `+15550100@sms.example`. Any other is taken for a tag, so `FAX=+1555@gw.x` and
  `FAX=+1666@gw.x` are one person, as Exchange's `IMCEAEX-` addresses can be. A people file can't
  part them.
- In an address with no `@` and no ` at `, a tag is only looked for before the first space, and ends
  there, or at the address's end if it has none. A tab isn't a space here, and extra/mime drops a
  space that follows a dot. So `ann lee+a en x.org` keeps its tag, and `ann+jr. en x.org` loses its
  ` en`.
- Case is folded in any script, but a letter at a time, so `yılmaz` and `YILMAZ` are two people, as
  are `straße` and `STRASSE`. An address's quotes and backslashes are dropped. Dots are kept.
- A malformed address is taken as extra/mime finds it. So `'ann@x'`, `Ann Lee ann@x` and
  `ann@x (Ann :-))` are each someone other than `ann@x`, two addresses with no comma between them
  are one person, and `<Undisclosed-Recipient:;>` is a person. So is a list that a message's
  List-Post doesn't name.
- A header's bytes are read in the charset that its Content-Type names. If they aren't UTF-8 after
  that, they're taken for Windows-1252. A multipart message's header names none, so there raw
  ISO-2022-JP makes a subject unreadable, and a name in it can make false senders.
- If a mailbox's lines end in CR CR LF, an address that ends a line keeps a CR, and is someone else.
- Mailman's `ann at example.org` is `ann@example.org`. In an address with no `@`, the last ` at `
  stands for it, once the quotes and backslashes are gone.
- Words with no `@` just before a named address are part of its name, as in `Lee, Ann <ann@x>`. But
  words that end in ` at ` and a domain with a dot are an address, even there.
- Every `mailto:` link in a message's first List-Post field gives an address of its list, or several
  with commas between them. An address that isn't in such a link, in angle brackets, isn't the
  list's.
- A link may be masked, and may be folded anywhere but inside a mask's word. If more than the ` at `
  is masked, or the mask is another, as in `dev en x.org`, it may only be folded at its spaces.
- If one of the list's addresses is in From, the sender is the first address that isn't one of them:
  1. in X-Original-From;
  2. or else with exactly the author's name, in Reply-To and then in Cc;
  3. or else in Reply-To, whatever its name.

  If there's none, the sender is still taken from From.
- The author's name is what comes before the last ` via ` of the list's name in From. If there's no
  ` via `, or what comes before it is blank, no address has that name.
- Names are compared with their encoded words decoded and all their double quotes dropped. A tab,
  which folding a line can leave, counts as a space. Capitals and single quotes matter.
- A comment isn't a name. In `dev@x (Ann via Dev)` or `ann@x (Ann)`, the address has no name, so
  such an author isn't found by name.
- A message has a hidden author when its sender is still taken from From, although From holds one
  of its list's addresses or, once decoded, has ` via ` anywhere in it. Here too a tab counts as a
  space, and `via` is in lower case. If From has no address, the message is only reported as having
  no sender.
- Other lists' authors count as one sender, with no warning. That's so if the address that's taken
  for the author is another list's, as after a post through two lists, or if From has neither sign
  of a list, as in `"Ann" (via Dev) <dev-request@x.org>` where List-Post names `dev@x.org`.
- An address in a people file is read as it would be in From. So spaces around it and comments in it
  are dropped, git's `<ann@laptop.(none)>` matches mail from that address, and `< >` and `<"">` are
  empty. Its tag is dropped too, so `! <ann+ci@x.org>` leaves out all of Ann's mail.
- Some slips in a people file get no warning. A `!` after a no-break space or a late byte-order mark
  names no robot, `<ci@x.org, bot@x.org>` isn't two addresses, and `<*@x.org>` isn't a pattern.
- A line of a people file is refused if it has no address, an empty one, a `<` that isn't closed
  before the next `<` or the line's end, or bytes that aren't UTF-8, even in its comment. A line
  with only spaces, tabs or a comment is skipped, whatever bytes the comment has. Only the first bad
  line is reported.
- Only LF ends a line of a people file. A line is refused if it has a CR anywhere but at its very
  end, even in a comment, and even if it would otherwise be skipped. That reason comes before any
  other. The last line may end in a CR with no LF after it.
- A byte-order mark at the start of a people file is dropped. `--people -` is a wrong command line.
- Joined addresses are counted as whichever of their normal forms comes first in byte order. Any
  address that's joined to a robot is a robot.
- Senders and recipients are found before the people file is applied. So naming a list as a robot
  loses no post whose author was found, and a list's addresses that aren't in List-Post are still
  recipients unless they're named as robots.
- A message that has senders, all of them robots, is left out. It makes no row, its recipients
  aren't counted, and it gives no thread its date or subject. Replies to it count in the thread that
  they name. The summary's other numbers still include it.
- Months are in UTC, by the Date field. A date with no known zone is taken as UTC. If Date can't be
  read, the separator line's date is used, with no warning, and failing that the month is `undated`.
  `2020-03-05 10:00:00` and `Di, 5 Mai 2020 10:00:00 +0200` can't be read, and nor can a separator's
  date that has a zone's name or no seconds.
- A message's thread is the first ID in its References, or else in its In-Reply-To, or else its own.
  A reply to a reply that has no References, or whose mail program dropped the first of them, is
  listed as a separate thread. So is one whose parent's ID has no angle brackets, or is encoded.
  Replies that share a placeholder, such as Elm's `<no.id>`, share a row. Months aren't affected.
- A message with no ID in angle brackets counts in its month, and in no thread. Standard error says
  how many messages had no sender, date or ID, and the exit code is still 0.
- An author's address isn't taken for an ID in `Message from Bo <bo@x> of DATE <ID>`,
  `Bo <bo@x>'s message` or `"Bo <bo@x>" <ID>`. Anything else in angle brackets is.
- The record that Dovecot and Alpine keep at the top of a folder isn't counted. It has an X-IMAP
  field, and FOLDER INTERNAL DATA in its subject.
- Content-Length is ignored. So in a mailbox whose bodies aren't quoted, as Mutt's and Dovecot's
  aren't, a body line that extra/mbox takes for a separator begins a new message. That can be prose,
  such as `From 9:00 to 17:00 on 5 March 2024 the server is down.` A patch that's pasted in with its
  `From ` line counts as mail, with its own sender and month.
- After a mailbox's first message, a separator of an unknown form, such as `From MAILER-DAEMON`, is
  taken for part of a body, and its message is lost with no warning. Joining mailboxes in a pipe can
  lose mail in that way, or after one that has no last line feed.
- Of a thread's earliest messages, the one whose subject comes first in byte order gives the
  subject. There a tab is still a tab, and so comes before a space.
- Subjects are cut to 200 bytes. So are thread IDs, which then end in `#` and a hash.
- Only the first 64 KB of a Date, Subject, List-Post or ID field is read, so an ID or a link that
  ends after that isn't found.
- A list of addresses is read in full, 64 KB at a time. One entry that's longer than that is
  skipped, or is taken for several if it has commas or semicolons inside it.
- A file that stops so early that its first line isn't a separator is refused as not an mbox file.
- If any input can't be read, no counts are printed and nothing is saved.
- `--save` replaces only an empty file or saved registers, and never a file that's named as an
  input or with `--people`.
- For `merge --save`, a row that counts nobody is something to lose, and so is a thread's earlier
  date, or a subject that would win a tie. The file is compared once all inputs have been read, so
  their faults are reported first.
- `--csv` never replaces a file that's named as an input, with `--people` or with `--save`.
- An earlier CSV is known by its first line alone, which ends in LF, in CRLF or with the file. Any
  of its headings may be in quotes, but its separators are all commas or all semicolons, and its
  byte-order mark is UTF-8's. A file that has only that mark, or only blank lines, isn't empty.
- A CSV file that's refused, or whose folder can't be written, is reported before any input is read,
  so there's no summary and nothing is saved. But if it only shares a file with `--save` by a link
  that leads nowhere yet, it's refused once the registers have been saved there. FILE can't be a
  pipe or a terminal.
- With both `--save` and `--csv FILE`, the registers are saved first. If that fails, FILE is left as
  it was. If only FILE then fails, as on a full disk, the registers stay saved.
- A saved file holds thread IDs and subjects as they were written. Senders and recipients are only
  in its registers. Of the people files it holds only a digest, with which someone who has guessed
  all of their aliases and robots could confirm the guess.
- People files that join nobody and name no robot agree with having none, and so do files that were
  saved before there was `--people`. Which robots are joined to each other doesn't matter. Earlier
  versions refuse a file that was saved with aliases or robots, as damaged.
- `merge - b --save a < a` is allowed. Merges into one file take turns to compare and replace it, so
  of two at once, the second is refused unless it includes the first.
- `scan --save` takes no turn, since it replaces any saved registers anyway. If it saves in the
  instant between a merge's comparison and that merge's own save, its registers are lost.
- To take its turn, a merge locks the file, and makes an empty one if there's none. A crash or a
  full disk at that last step can leave the empty file behind.
- Files that an earlier version saved still merge, and they keep that version's mistakes. Earlier
  versions counted a list in place of a named author, missed a list's second or masked address, and
  misread some masked addresses and their tags, addresses that weren't UTF-8, dates with a long zone
  and replies from MH. So a merge with an old file can count a list as a person, or a person twice
  or in a wrong row. `merge --save` won't drop such mistakes from the file that it replaces.
- Earlier versions read `<ann+a en x.org>` in a people file as `<ann>`. So a run that they saved
  with such a line disagrees with a new run that has the same line, and by rule 4 they don't merge.
