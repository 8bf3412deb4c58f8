# Notes

## Rules that must always hold
1. One address is one person, and two are two. Nobody is counted twice because of a plus-tag or
   case, and normalizing an address again leaves it unchanged. Addresses that differ in their name
   or their domain stay different people, unless the people file joins them. Then they're one person
   everywhere, and a robot is nobody. Tags and case are as "Addresses" below has them, which can be
   too much or too little.
2. Merging runs that agree, in any order, gives what one run over all of the mail gives. Runs agree
   when their people files treat every address alike, and others are never merged.
3. A merge keeps the larger value in each slot, and never lowers a register. A slot's value is its
   rank: a merge keeps the larger rank, and both registers' flags for the two ranks just below it.
   So the merged byte is never below either byte, but it can be above both.
4. The true count is inside the printed range about 19 times in 20.
5. Memory holds the registers, the people files and one message, however large the archive is. It
   grows with the number of months and threads, and never with that of messages or people.
6. An archive, a people file or a named input is never overwritten. `--csv` only replaces an empty
   file or an earlier CSV, and `--save` an empty file or saved registers. `merge --save` loses
   nothing from the file that it replaces, unless a scan saves there at the same instant.
7. An unreadable file never passes for a whole one. A saved file that's damaged or cut short is
   refused. A mailbox that stops in the middle of a line is never counted without a warning, but
   other damage to a mailbox may go unseen.
8. No address in List-Post's links is a recipient. A message whose sender is one of them, or whose
   author is otherwise known to be hidden, is never counted without a warning.
9. Being in Cc makes someone a sender only when the list's From gives their name.
10. A subject of ordinary text in a known charset is readable, however it was folded, after `scan`
    and after `merge`. No subject or ID can add a line to the report, or control the terminal.
11. The CSV has the same rows and numbers as the report. No subject or ID can add a row or a column
    to it, when it's split at commas alone.

## Other rules that a user would notice
SPEC.md and README.md give the rest.

### Addresses
- A plus-tag runs from the first `+` to the last `@`. A `+` that begins an address is part of its
  name, as in `+15550100@sms.example`. Any other is taken for a tag, so `FAX=+1555@gw.x` and
  `FAX=+1666@gw.x` are one person, as Exchange's `IMCEAEX-` addresses can be. A people file can't
  part them.
- In an address with no `@`, the last ` at ` stands for it, once the quotes and backslashes are
  gone. With no ` at ` either, a tag is only looked for before the first space, and ends there, or
  at the address's end if it has none. A tab isn't a space here, and extra/mime drops a space that
  follows a dot. So `ann lee+a en x.org` keeps its tag, and `ann+jr. en x.org` loses its ` en`.
- Case is folded in any script, but a letter at a time, so `yılmaz` and `YILMAZ` are two people, as
  are `straße` and `STRASSE`. An address's quotes and backslashes are dropped, but not its dots.
- Words with no `@` just before a named address are part of its name, as in `Lee, Ann <ann@x>`. But
  words that end in ` at ` and a domain with a dot are an address, even there.
- A malformed address is taken as extra/mime finds it. So `'ann@x'`, `Ann Lee ann@x` and
  `ann@x (Ann :-))` are each someone other than `ann@x`, two addresses with no comma between them
  are one person, and `<Undisclosed-Recipient:;>` is a person.
- A header's bytes are read in the charset that its Content-Type names. If they aren't UTF-8 after
  that, they're taken for Windows-1252. A multipart message's header names none, so there raw
  ISO-2022-JP makes a subject unreadable, and a name in it can make false senders.
- If a mailbox's lines end in CR CR LF, an address that ends a line keeps a CR, and is someone else.

### Lists
- Only a message's first List-Post field is read. A link in it may give several addresses, with
  commas between them. A list that no `mailto:` link in angle brackets names there is a person.
- A link may be folded anywhere but inside a mask's word. If more than the ` at ` is masked, or the
  mask is another, as in `dev en x.org`, it may only be folded at its spaces.
- The author's name is what comes before the last ` via ` of the list's name in From. If there's no
  ` via `, or what comes before it is blank, no address has that name. A comment isn't a name, so
  `dev@x (Ann via Dev)` and `ann@x (Ann)` have none.
- Names are compared with their encoded words decoded and all their double quotes dropped. A tab,
  which folding a line can leave, counts as a space. Capitals and single quotes matter.
- The ` via ` that marks a hidden author may be anywhere in From, once that's decoded. Here too a
  tab counts as a space, and `via` is in lower case. If From has no address, the message is only
  reported as having no sender.
- Some lists' authors count as one sender, with no warning. That's so if the address that's taken
  for the author is another list's, as after a post through two lists, or if From has neither sign
  of a list, as in `"Ann" (via Dev) <dev-request@x.org>` where List-Post names `dev@x.org`.

### People files
- An address in a people file is read as it would be in From. So spaces around it and comments in it
  are dropped, git's `<ann@laptop.(none)>` matches mail from that address, and `< >` and `<"">` are
  empty. Its tag is dropped too, so `! <ann+ci@x.org>` leaves out all of Ann's mail.
- Only LF ends a line, though the last may end in a CR alone. A CR anywhere but at a line's very end
  refuses it, even in a comment, and that reason comes before any other. Failing that, a line with
  only spaces, tabs or a comment is skipped, whatever bytes the comment has.
- Any other line is also refused for a `<` that isn't closed before the next `<` or the line's end,
  or for bytes that aren't UTF-8, even in its comment. Only the first bad line is reported.
- A byte-order mark at the start of the file is dropped. `--people -` is a wrong command line.
- Some slips get no warning. A `!` after a no-break space or a late byte-order mark names no robot,
  `<ci@x.org, bot@x.org>` isn't two addresses, and `<*@x.org>` isn't a pattern.
- Senders and recipients are found before the people file is applied. So naming a list as a robot
  loses no post whose author was found, and leaves out its addresses that aren't in List-Post.
- A message that's left out makes no row, and gives no thread its date or subject. The summary's
  other numbers still include it.
- People files that join nobody and name no robot agree with having none. Which robots are joined to
  each other doesn't matter.

### Dates, threads and subjects
- A message's date is its Date field's, and one with no known zone is taken as UTC. If Date can't be
  read, the separator line's date is used, with no warning, and failing that it has none.
  `2020-03-05 10:00:00` and `Di, 5 Mai 2020 10:00:00 +0200` can't be read, and nor can a separator's
  date that has a zone's name or no seconds.
- An ID has to be in angle brackets, and not encoded, so a reply that names its parent otherwise is
  listed as a separate thread. Replies that share a placeholder, such as Elm's `<no.id>`, share a
  row.
- An author's address isn't taken for an ID in `Message from Bo <bo@x> of DATE <ID>`,
  `Bo <bo@x>'s message` or `"Bo <bo@x>" <ID>`. Anything else in angle brackets is.
- Of a thread's earliest messages, the one whose subject comes first in byte order gives the
  subject. There a tab is still a tab, and so comes before a space.
- Subjects are cut to 200 bytes. So are thread IDs, which then end in `#` and a hash.

### Mailboxes
- A file that stops so early that its first line isn't a separator is refused as not an mbox file.
- After a mailbox's first message, a separator of an unknown form, such as `From MAILER-DAEMON`, is
  taken for part of a body, and its message is lost with no warning. Joining mailboxes in a pipe can
  lose mail in that way, or after one that has no last line feed.
- Content-Length is ignored. So in a mailbox whose bodies aren't quoted, as Mutt's and Dovecot's
  aren't, a body line that extra/mbox takes for a separator begins a new message. That can be prose,
  such as `From 9:00 to 17:00 on 5 March 2024 the server is down.` A patch that's pasted in with its
  `From ` line counts as mail, with its own sender and month.
- The record that Dovecot and Alpine keep at the top of a folder isn't counted. It has an X-IMAP
  field, and FOLDER INTERNAL DATA in its subject.
- Only the first 64 KB of a Date, Subject, List-Post or ID field is read, so an ID or a link that
  ends after that isn't found. A list of addresses is read in full, 64 KB at a time. One entry
  that's longer than that is skipped, or is taken for several if it has commas or semicolons in it.

### Files that are written
- A saved file holds thread IDs and subjects as they were written. Senders and recipients are only
  in its registers. Someone who has guessed all of its people files' aliases and robots could
  confirm the guess by its digest.
- For `merge --save`, a row that counts nobody is something to lose, and so is a thread's earlier
  date, or a subject that would win a tie. The file is compared once all inputs have been read, so
  their faults are reported first. Standard input isn't a named input, so `merge - b --save a < a`
  adds to a total.
- To take its turn, a merge locks the file, and makes an empty one if there's none. A crash or a
  full disk at that last step can leave the empty file behind.
- An earlier CSV's first line ends in LF, in CRLF or with the file. Any of its headings may be in
  quotes, but its separators are all commas or all semicolons, and its byte-order mark is UTF-8's. A
  file that has only that mark, or only blank lines, isn't empty.
- A CSV file that's refused, or whose folder can't be written, is reported before any input is read,
  so there's no summary and nothing is saved. But if it only shares a file with `--save` by a link
  that leads nowhere yet, it's refused once the registers have been saved there. It can't be a pipe
  or a terminal.
- With both `--save` and `--csv FILE`, the registers are saved first. If that fails, FILE is left as
  it was. If only FILE then fails, as on a full disk, the registers stay saved.

### Files from earlier versions
- A file that an earlier version saved merges with new ones, and keeps that version's mistakes.
  Earlier versions counted a list in place of a named author, missed a list's second or masked
  address, and misread some masked addresses and their tags, addresses that weren't UTF-8, dates
  with a long zone and replies from MH. So such a merge can count a list as a person, or a person
  twice or in a wrong row. `merge --save` won't drop those mistakes from the file that it replaces.
- A file from before there was `--people` agrees with having no people file. Versions that old
  refuse a file that was saved with aliases or robots, as damaged.
- Earlier versions read `<ann+a en x.org>` in a people file as `<ann>`. So a run that they saved
  with such a line disagrees with a new run that has the same line, and they don't merge.
