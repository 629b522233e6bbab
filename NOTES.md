# Notes

## Open questions about the spec
None.

## What must always hold
1. The clerk's suggestion is the cheapest wording that the book allows, even where phrases overlap.
   For a trim, it's the cheapest wording of the words that stay.
2. Expanding my telegram gives back my words, in order, except those that I cut or that rule 9 lets go.
3. The items on my bill add up to the price that I was last quoted, and that's what I pay.
4. Nothing is sent that I can't pay for, and nothing that I can pay for is refused over money.
5. No code word is sent unless I approved it, and one that I approved stays until I SAY or BARGAIN again,
   or until a TRIM that isn't refused.
6. I only pay when a telegram is sent, and never twice for one telegram.
7. In a message with no figure, putting single inverted commas around some words, or a dash in place of
   a space, changes neither the clerk's offer nor the price.
8. Every letter and figure that I type comes back in the reading, in order, except in the words that I cut
   or that rule 9 lets go.
9. Only small words that I approved losing are left out. The reading is all my other words, in order.
   A word that I've cut counts as never typed.
10. A trim fits my purse when it's chosen, and none that fits and respects my strikes leaves out fewer
    words. I'm only told that none fits when that's true.
11. CUT takes no word out of my message but those that I name.
12. I'm never billed for a word that I've cut from my message.
13. TRIM and CUT never take away part of an abbreviation that README.md's rule keeps whole.
14. If the clerk advises CUT to save money, there's a cut that's accepted and lowers the price.
15. Curly apostrophes and inverted commas get the same answer as straight ones, on any line that fits
    the form.

## Other rules
- An allowance belongs to one connection. Anyone who connects again gets another, and nothing is saved.
- Words are sent in capitals, so "my words" ignores case and the punctuation between words.
- `. , : ; ! ? " ( )` only separate words, but `3.50`, `1,000`, `10:30`, `.5` and `a.m` stay whole.
  `' - / & $ %` are part of a word, and the tariff counts them as letters. These rules apply to a
  message, an address, a strike, a cut and a search of the book.
- Letters touch across one apostrophe, but not across two, a hyphen or a figure. So `U.S.A's` goes as
  `U.S A'S`, and `mid-a.m.` and `9a.m.` stay whole.
- Two or more hyphens together are a dash, which separates words wherever it stands, and is never sent
  or charged for. It takes every hyphen that touches it, so `low---5` is `LOW 5`, with no minus.
- A word with no figure then loses all the apostrophes and hyphens at its two ends, so those by
  themselves aren't a word. The ones inside it stay. A word with a figure keeps the marks at its ends.
- A point just before a figure belongs to the number, as in `".5"` and `dose:.5`. But it's a full stop
  after a letter, `. ! ? ) %` or closing inverted commas, as in `No.5`.
- A visitor may run words together, with single hyphens or without, even where that beats the book.
- A visitor's own word that's also a code word goes in inverted commas, at one more word.
- A line with a character that isn't a letter, a figure, a space, one of the marks above or one of
  `‘ ’ “ ”` is refused whole, and never altered. An accented letter is one.
- HELP ignores whatever follows it, even such a character.
- A line that's refused or isn't understood leaves the form, the quote and the offer as they were.
- A phrase matches whole words, even across punctuation. A phrase isn't expanded a second time.
- An entry in the book may be indented, and a tab ends its code word as a space does.
- The address is never put into code or expanded.
- A substitution that saves nothing isn't offered. Among equally cheap wordings the choice is fixed,
  but arbitrary.
- NO may name several words. If any of them is neither code in the offer nor left out by it, none is
  struck out.
- A declined code word is out for the whole message, and the next offer is the cheapest without it.
- Only NO by itself turns the whole offer down. With marks and no word, as in `NO ?` or `NO ...`, it
  isn't understood.
- While an offer is open, SEND is refused. TO keeps the offer at a new price, and SAY or CUT ends it.
- BARGAIN and TRIM start again from the whole message as it was written, less any words that were cut,
  and forget what the visitor approved or declined. BARGAIN never leaves a word out.
- TRIM never touches the address, and leaves at least one word of the message. Each occurrence of a
  small word goes or stays separately, and a phrase may match across one that goes.
- TRIM asks for a missing address before it counts the message's words. The limit of 100 is on words as
  they're written, however many each is charged as. It holds even if the book alone would be enough.
- The lowest price in a refusal is for the whole telegram, and may be that of leaving nothing out.
- A strike from a trim gets the best trim under all the strikes so far, at the current address. If none
  fits, it's refused, and the offer and the earlier strikes stand.
- If the whole message fits after such a strike, as it may after a shorter address, the clerk answers as
  in bargaining. A strike from an offer that leaves nothing out never trims.
- TO and QUOTE keep a trim, whether it's open or approved, even if it no longer fits or isn't needed.
- An approved trim stays until SAY, BARGAIN, a TRIM that isn't refused, or sending. Until then, quotes
  and the telegram have a `Left out:` line, and neither a quote nor a stray YES or NO suggests BARGAIN.
  It also ends once every word that it left out has been cut.
- If CUT has several reasons to refuse, the clerk gives the first of these: a word isn't in the message,
  no word would be left to send, an approved code word stands for a word. It refuses with no address too.
- To cut a word that an approved code word stands for, the visitor is told to BARGAIN first. While an
  approved trim stands, they're told to TRIM first, or to SAY it again if TRIM would be refused.
- CUT may name a word twice. A word that's both the visitor's own and an approved code word is only cut
  where it's their own.
- SEND and YES with words after them are refused, so that typing "send money" costs nothing.
- A visitor who's short is told to shorten the address if even one word couldn't be sent there, and to
  leave if they can't afford any telegram. Otherwise they're told to bargain. But if they've approved
  an offer, or have just heard that the book can't help, they're told to TRIM. If TRIM would be
  refused, they're told to CUT or SAY it in fewer words, so long as a cut of some one word would be
  accepted and would lower the price, even if not by enough. If not, it's to SAY it in fewer or shorter words.
- A visitor may send several telegrams from one allowance. Sending one clears the whole form.
- `?` means HELP, and QUIT means BYE.
- If a connection's first line looks like a browser's, even as `SAY see HTTP/1.1` does, it's closed.
  That's decided before the clerk reads it, so `DON'T use HTTP/1.1` is closed only if its mark is straight.
- A line may have 2,000 bytes, of which a curly mark takes three.
- A visit ends after ten minutes of silence.
- When every window is busy, a newcomer is turned away. Nobody who's been greeted gives way to them.
