# Reviews

## 2027-01-07, after CUT (at 511e57a)
**No bug found.**

### What I tried
All of it went through the built server, over sockets.
- About 41,000 random visits (1.6 million lines) with 9d, 15d, 24d and 45d, against a new model that
  tries every trim. They mixed cuts, strikes, approvals, new addresses and slips, on overlapping phrases,
  repeated words and own words that are also code words. Every price, trim, refusal, reading and bill
  agreed. The model follows NOTES.md on the first question below.
- Numbers, dashes and inverted commas in messages and cuts; control characters, bad UTF-8, and lines
  that look like commands or like HTTP.
- Lines of 2,000 and 2,001 bytes and of 50 MB, the longest bill, and 100-word trims (2 ms).
  Allowances of 0, 4, 5 and 2^56, and bad ones.
- 300 visitors at once, 20,000 commands sent without waiting, SEND three times over, a SEND cut off
  before its line ended, a full counter, and a restart during an offer.
- Ten minutes of silence, which ends a visit, and a line typed over more than ten, which doesn't.

### For the owner to decide
These are as README.md, NOTES.md or a ticket has them, but could hurt a visitor. Worst first.
1. **Should CUT refuse words that an approved code word stands for?** This is the open question in
   NOTES.md, and the ticket doesn't list this refusal. With 6d: `TO Mum`,
   `SAY Come home at once, love to all`, `BARGAIN` and `YES` quote `FLAGON FLINT` at 7d. The clerk says
   "CUT a word out", but every cut is refused. That includes `CUT love to all`, which names FLINT's whole
   phrase and would leave `FLAGON` at 5d. The way round is `BARGAIN`, `CUT love to all`, `BARGAIN` and
   `YES`, which is the approving again that CUT was meant to spare.
2. **Should the clerk warn when a number loses a mark?** `- 5` and `--5` go as `5` with no minus,
   `dose.5` goes as `DOSE 5`, and `10/--` goes as `10/`. The form shows the result, but nothing points
   to the change.
3. **Should TRIM leave out a small word that isn't used as one?** After `TO Aunt May, Leeds`,
   `SAY Please meet Jo at platform A at 9 am on Sunday` and `TRIM` offer
   `MEET JO AT PLATFORM AT 9 AM ON SUNDAY`. The visitor does see that reading, and can type `NO A`.
4. **Should a curly apostrophe count as a straight one?** `SAY don’t`, as pasted text may have it, is
   refused with "The wire has no accents or special signs", which doesn't say which character to change.

## 2027-01-07, a second look (at 2d43d50)
**No bug found.** The four questions above are still open.

### What I tried
I read the program, and tried what the review above didn't, through the built server.
- Other phrase books, built in a copy. One was empty. The other had CR LF endings, code words that are
  small words or commands, long ones, ones with figures, twins, and phrases made of code words. In 11,000
  random visits, every offer, trim, strike, cut, reading and total agreed with a brute-force model.
- Abbreviations, dates, times, heights and scores. Ordinary sentences that begin with a command, and
  first lines such as `GET well soon`, which aren't taken for a browser's.
- Telnet's opening bytes, bare CRs, backspaces, arrow keys and a byte-order mark. The longest line, sent
  a byte at a time. Closing only the sending side, and SEND after BYE. Listening on IPv6.
- One visit with 3,000 of the longest telegrams, and then 20,000 connections reset during an offer. The
  server stayed under 5 MB.
- One visitor flooding the clerk with 100-word trims, blank lines or an endless line, or never reading.
  Others were served within 21 ms.
- SIGTERM, SIGINT and ten minutes of silence, each with SEND typed but not entered. Nothing was sent,
  and the visitor was told why the visit ended.

### For the owner to decide
These too are as the notes or a ticket have them, or aren't covered by either. Worst first.
1. **Should `a.m.` and `U.S.A.` each be one word?** Each letter is now a word at 2d, and the A counts as
   a small word. This makes question 3 above likelier, and it reaches CUT too.
   - After `TO Aunt May, Leeds`, `SAY Arriving 9 a.m. Sunday with Jo from the U.S.A.` and `TRIM` offer
     `ARRIVING 9 M SUNDAY WITH JO FROM U S`. `NO a` is refused, since no other trim fits.
   - After `TO Mum`, `SAY Buy a cat at 9 a.m.` and `CUT a.m.` quote `BUY CAT AT 9`. The visitor didn't
     mean to name the A of "a cat".
2. **Should an inch mark be kept, as a foot mark is?** `SAY I am 5' 10" now` goes as `I AM 5' 10 NOW`,
   with no warning. This belongs with question 2 above.
3. **Should the build refuse a code word that has punctuation in it?** The line `O.K. all is well` in
   src/phrases.txt builds, and makes O the code for `K ALL IS WELL`. BARGAIN then can't shorten
   "all is well". The book as committed has no such line.
4. **Should a visitor with one long word be told to use a shorter one?** With 5d: `TO Mum`,
   `SAY Unfortunately` and `BARGAIN` get "CUT a word out, or SAY it in fewer words". There's only one
   word, so the cut is refused. `SAY Sadly` would fit.
