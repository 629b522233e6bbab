# Notes

## Open questions about the spec
- **Whose allowance is it?** The spec has no names or tickets, so each connection is one visitor with
  a fresh allowance. Anyone who connects again gets another, and nothing is saved.
- **What if a visitor's own word is also a code word?** Sent as it is, it would be expanded into a
  phrase that they never wrote. So it goes in inverted commas, which count as one more word.
- **What does "cheapest" mean once the visitor turns a substitution down?** The cheapest wording that
  doesn't use that code word anywhere in the message.
- **Should marks that touch a word hide a phrase?** They do: `'come home'` and `send money--at once`
  keep their marks, and BARGAIN finds nothing in them. Taking the marks off would find the phrases, but
  would have to guess at words such as `'tis` and `boys'`.
- **May a visitor run words together?** They may: `I-AM-WELL` counts as one word, which can beat the
  book. The alternative is to count each part between hyphens, which wouldn't stop `IAMWELL`.
- **Should `NO ...` or `NO ?` turn the whole offer down?** They do, since punctuation isn't a word. The
  alternative is to ask again, as the clerk does for `NO!` and `YES.`
- **Should HELP look at what follows it?** It doesn't, so `HELP money` gives the usual list. The
  alternative is help on a topic, or a refusal.

## What must always hold
1. The clerk's suggestion is the cheapest wording that the book allows, even where phrases overlap.
2. Expanding my telegram gives back my words, in order.
3. The items on my bill add up to the price that I was last quoted, and that's what I pay.
4. Nothing is sent that I can't pay for, and nothing that I can pay for is refused over money.
5. No code word is sent unless I approved it, and one that I approved stays until I SAY or BARGAIN again.
6. I only pay when a telegram is sent, and never twice for one telegram.

## Other rules
- Words are sent in capitals, so "my words" ignores case and the punctuation between words.
- `. , : ; ! ? " ( )` only separate words, but `3.50`, `1,000`, `10:30` and `.5` stay whole.
  `' - / & $ %` are part of a word, and the tariff counts them as letters. But dashes and apostrophes
  by themselves aren't a word, so they aren't sent or charged for.
- A point just before a figure belongs to the number, as in `".5"` and `dose:.5`. But it's a full stop
  after a letter, `. ! ? ) %` or closing inverted commas, as in `No.5`.
- A line with any other character, such as an accented letter, is refused whole, and never altered.
  HELP is the exception, and ignores whatever follows it.
- A line that's refused or isn't understood leaves the form, the quote and the offer as they were.
- A phrase matches whole words, even across punctuation. A phrase isn't expanded a second time.
- The address is never put into code or expanded.
- A substitution that saves nothing isn't offered. Among equally cheap wordings the choice is fixed,
  but arbitrary.
- NO may name several code words. If any of them isn't code in the offer, none is struck out.
- While an offer is open, SEND is refused. TO keeps the offer at a new price, and SAY ends it.
- BARGAIN starts again from the visitor's own words, and forgets what they approved or declined.
- SEND and YES with words after them are refused, so that typing "send money" costs nothing.
- A visitor who's short is told to shorten the address if even one word couldn't be sent there, and to
  leave if they can't afford any telegram. Otherwise they're told to bargain, or to use fewer words.
- A visitor may send several telegrams from one allowance. Sending one clears the whole form.
- `?` means HELP, and QUIT means BYE.
- If a connection's first line looks like a browser's, even as `SAY see HTTP/1.1` does, it's closed.
- A line may have 2,000 bytes, and a visit ends after ten minutes of silence.
- When every window is busy, a newcomer is turned away. Nobody who's been greeted gives way to them.
