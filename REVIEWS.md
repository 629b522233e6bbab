# Reviews

## 2027-01-07, after CUT (at 511e57a)
**No bug found.**

### What I tried
All of it went through the built server, over sockets.
- About 41,000 random visits (1.6 million lines) with 9d, 15d, 24d and 45d, against a new model that
  tries every trim. They mixed cuts, strikes, approvals, new addresses and slips, on overlapping phrases,
  repeated words and own words that are also code words. Every price, trim, refusal, reading and bill
  agreed. The model follows NOTES.md on the first question below.
- Numbers, dashes and inverted commas in messages and cuts; control characters, bad UTF-8, and lines
  that look like commands or like HTTP.
- Lines of 2,000 and 2,001 bytes and of 50 MB, the longest bill, and 100-word trims (2 ms).
  Allowances of 0, 4, 5 and 2^56, and bad ones.
- 300 visitors at once, 20,000 commands sent without waiting, SEND three times over, a SEND cut off
  before its line ended, a full counter, and a restart during an offer.
- Ten minutes of silence, which ends a visit, and a line typed over more than ten, which doesn't.

### For the owner to decide
These are as README.md, NOTES.md or a ticket has them, but could hurt a visitor. Worst first.
1. **Should CUT refuse words that an approved code word stands for?** This is the open question in
   NOTES.md, and the ticket doesn't list this refusal. With 6d: `TO Mum`,
   `SAY Come home at once, love to all`, `BARGAIN` and `YES` quote `FLAGON FLINT` at 7d. The clerk says
   "CUT a word out", but every cut is refused. That includes `CUT love to all`, which names FLINT's whole
   phrase and would leave `FLAGON` at 5d. The way round is `BARGAIN`, `CUT love to all`, `BARGAIN` and
   `YES`, which is the approving again that CUT was meant to spare.
2. **Should the clerk warn when a number loses a mark?** `- 5` and `--5` go as `5` with no minus,
   `dose.5` goes as `DOSE 5`, and `10/--` goes as `10/`. The form shows the result, but nothing points
   to the change.
3. **Should TRIM leave out a small word that isn't used as one?** After `TO Aunt May, Leeds`,
   `SAY Please meet Jo at platform A at 9 am on Sunday` and `TRIM` offer
   `MEET JO AT PLATFORM AT 9 AM ON SUNDAY`. The visitor does see that reading, and can type `NO A`.
4. **Should a curly apostrophe count as a straight one?** `SAY don’t`, as pasted text may have it, is
   refused with "The wire has no accents or special signs", which doesn't say which character to change.
