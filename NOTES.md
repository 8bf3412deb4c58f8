# Notes

## Open questions about the spec
1. **What is "the larger value" of two UltraLogLog registers?** A register is a byte that holds the
   highest rank seen, and two flags for the two ranks just below it. Keeping the larger *byte* would
   lose the other register's flags, and merging two large runs that way counts about 27% too few
   people. We take a slot's value to be its rank: a merge keeps the larger rank, and the flags of
   both. The merged byte is never below either byte, but it can be above both.
2. **Does "the register count" grow with the archive?** We take it to be all the registers in use.
   Every month and thread has its own, so memory grows with the number of months and threads, and
   never with the number of messages or people.
3. **Who is a participant?** The spec names recipient headers, so a participant is anyone who wrote
   a message or was sent one. Senders are also counted by themselves, for both months and threads.

## Rules that must always hold
1. Nobody is counted twice because of capitals or a plus-tag, and normalizing an address that's
   already normalized leaves it unchanged.
2. Addresses that differ in their name or their domain stay different people.
3. A merge keeps the larger value in each slot, and never lowers a register.
4. Merging separate runs, in any order, gives what one run over all of the mail gives.
5. The true count is inside the printed range about 19 times in 20.
6. Memory holds the registers and one message, however large the archive is.
7. My archive is never overwritten, and an unreadable or damaged file never passes for a whole one.
