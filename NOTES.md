# Notes

## Open questions about the spec
None.

## What must always hold
1. The clerk's suggestion is the cheapest wording that the book allows, even where phrases overlap.
2. Expanding my telegram gives back my words, in order.
3. The items on my bill add up to the price that I was last quoted, and that's what I pay.
4. Nothing is sent that I can't pay for, and nothing that I can pay for is refused over money.
5. No code word is sent unless I approved it, and one that I approved stays until I SAY or BARGAIN again.
6. I only pay when a telegram is sent, and never twice for one telegram.
7. In a message with no figure, putting single inverted commas around some words, or a dash in place of
   a space, changes neither the clerk's offer nor the price.
8. Every letter and figure that I type comes back in the reading, in order.

## Other rules
- An allowance belongs to one connection. Anyone who connects again gets another, and nothing is saved.
- Words are sent in capitals, so "my words" ignores case and the punctuation between words.
- `. , : ; ! ? " ( )` only separate words, but `3.50`, `1,000`, `10:30` and `.5` stay whole.
  `' - / & $ %` are part of a word, and the tariff counts them as letters. These rules apply to a
  message, an address, a strike and a search of the book.
- Two or more hyphens together are a dash, which separates words wherever it stands, and is never sent
  or charged for. It takes every hyphen that touches it, so `low---5` is `LOW 5`, with no minus.
- A word with no figure then loses all the apostrophes and hyphens at its two ends, so those by
  themselves aren't a word. The ones inside it stay. A word with a figure keeps the marks at its ends.
- A point just before a figure belongs to the number, as in `".5"` and `dose:.5`. But it's a full stop
  after a letter, `. ! ? ) %` or closing inverted commas, as in `No.5`.
- A visitor may run words together, with single hyphens or without, even where that beats the book.
- A visitor's own word that's also a code word goes in inverted commas, at one more word.
- A line with a character that isn't a letter, a figure, a space or one of the marks above is refused
  whole, and never altered. An accented letter is one.
- HELP ignores whatever follows it, even such a character.
- A line that's refused or isn't understood leaves the form, the quote and the offer as they were.
- A phrase matches whole words, even across punctuation. A phrase isn't expanded a second time.
- The address is never put into code or expanded.
- A substitution that saves nothing isn't offered. Among equally cheap wordings the choice is fixed,
  but arbitrary.
- NO may name several code words. If any of them isn't code in the offer, none is struck out.
- A declined code word is out for the whole message, and the next offer is the cheapest without it.
- Only NO by itself turns the whole offer down. With marks and no word, as in `NO ?` or `NO ...`, it
  isn't understood.
- While an offer is open, SEND is refused. TO keeps the offer at a new price, and SAY ends it.
- BARGAIN starts again from the visitor's own words, and forgets what they approved or declined.
- SEND and YES with words after them are refused, so that typing "send money" costs nothing.
- A visitor who's short is told to shorten the address if even one word couldn't be sent there, and to
  leave if they can't afford any telegram. Otherwise they're told to bargain, or to use fewer words.
- A visitor may send several telegrams from one allowance. Sending one clears the whole form.
- `?` means HELP, and QUIT means BYE.
- If a connection's first line looks like a browser's, even as `SAY see HTTP/1.1` does, it's closed.
- A line may have 2,000 bytes, and a visit ends after ten minutes of silence.
- When every window is busy, a newcomer is turned away. Nobody who's been greeted gives way to them.
