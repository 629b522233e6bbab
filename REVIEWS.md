# Reviews
The owner has settled every question that these reviews raised. README.md and NOTES.md have the rules.

## 2027-01-07, after CUT (at 511e57a)
**No bug found.**

### What I tried
All of it went through the built server, over sockets.
- About 41,000 random visits (1.6 million lines) with 9d, 15d, 24d and 45d, against a new model that
  tries every trim. They mixed cuts, strikes, approvals, new addresses and slips, on overlapping phrases,
  repeated words and own words that are also code words. Every price, trim, refusal, reading and bill
  agreed.
- Numbers, dashes and inverted commas in messages and cuts; control characters, bad UTF-8, and lines
  that look like commands or like HTTP.
- Lines of 2,000 and 2,001 bytes and of 50 MB, the longest bill, and 100-word trims (2 ms).
  Allowances of 0, 4, 5 and 2^56, and bad ones.
- 300 visitors at once, 20,000 commands sent without waiting, SEND three times over, a SEND cut off
  before its line ended, a full counter, and a restart during an offer.
- Ten minutes of silence, which ends a visit, and a line typed over more than ten, which doesn't.

## 2027-01-07, a second look (at 2d43d50)
**No bug found.**

### What I tried
I read the program, and tried what the review above didn't, through the built server.
- Other phrase books, built in a copy. One was empty. The other had CR LF endings, code words that are
  small words or commands, long ones, ones with figures, twins, and phrases made of code words. In 11,000
  random visits, every offer, trim, strike, cut, reading and total agreed with a brute-force model.
- Abbreviations, dates, times, heights and scores. Ordinary sentences that begin with a command, and
  first lines such as `GET well soon`, which aren't taken for a browser's.
- Telnet's opening bytes, bare CRs, backspaces, arrow keys and a byte-order mark. The longest line, sent
  a byte at a time. Closing only the sending side, and SEND after BYE. Listening on IPv6.
- One visit with 3,000 of the longest telegrams, and then 20,000 connections reset during an offer. The
  server stayed under 5 MB.
- One visitor flooding the clerk with 100-word trims, blank lines or an endless line, or never reading.
  Others were served within 21 ms.
- SIGTERM, SIGINT and ten minutes of silence, each with SEND typed but not entered. Nothing was sent,
  and the visitor was told why the visit ended.
