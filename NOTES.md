# Notes

## What must always hold
1. The clerk's suggestion is the cheapest wording that the book allows, even where phrases overlap.
   For a trim, it's the cheapest wording of the words that stay.
2. Expanding my telegram gives back my words in order, with every letter and figure that I typed. Only
   the words that I cut, and small words that I approved losing, are missing.
3. I only pay when a telegram is sent, and never twice for one. I pay the price that I was last quoted,
   and the items on my bill add up to it.
4. Nothing is sent that I can't pay for, and nothing that I can pay for is refused over money.
5. No code word is sent unless I approved it, and one that I approved stays until I SAY or BARGAIN again,
   or until a TRIM that isn't refused.
6. A trim fits my purse when it's chosen, and none that fits and respects my strikes leaves out fewer
   words. I'm only told that none fits when that's true.
7. CUT takes no word out of my message but those that I name. They count as never typed, so I'm never
   billed for them.
8. TRIM and CUT never take away part of an abbreviation that README.md's rule keeps whole.
9. If the clerk advises CUT to save money, there's a cut that's accepted and lowers the price.
10. In a message with no figure, putting single inverted commas around some words, or a dash in place of
    a space, changes neither the clerk's offer nor the price.
11. Curly apostrophes and inverted commas get the same answer as straight ones, on any line that fits
    the form.

## Other rules
These are the ones that neither SPEC.md nor README.md gives.

### Connections
- A visit ends after ten minutes of silence.
- When every window is busy, a newcomer is turned away. Nobody who's been greeted gives way to them.
- If a connection's first line looks like a browser's, even as `SAY see HTTP/1.1` does, it's closed.
  That's decided before the clerk reads it, so `DON'T use HTTP/1.1` is closed only if its mark is straight.

### Lines and commands
- Each reply ends with a blank line and the prompt `> `, until the visit ends.
- A line may have 2,000 bytes, of which a curly mark takes three.
- A line with a character that isn't a letter, a figure, a space, one of the marks under "Words" or one
  of `‘ ’ “ ”` is refused whole, and never altered. An accented letter is one.
- A line that's refused or isn't understood leaves the form, the quote and the offer as they were.
- `?` means HELP, and QUIT means BYE. HELP ignores whatever follows it, even a character that would have
  another line refused.
- SEND and YES with words after them are refused, so that typing "send money" costs nothing.
- Only NO by itself turns the whole offer down. With marks and no word, as in `NO ?` or `NO ...`, it
  isn't understood.

### Words
- `. , : ; ! ? " ( )` only separate words, but `3.50`, `1,000`, `10:30` and `.5` stay whole.
  `' - / & $ %` are part of a word, and the tariff counts them as letters.
- A point just before a figure belongs to the number, as in `".5"` and `dose:.5`. But it's a full stop
  after a letter, `. ! ? ) %` or closing inverted commas, as in `No.5`.
- In an abbreviation, letters don't touch across two apostrophes, a hyphen or a figure. So `mid-a.m.`
  and `9a.m.` stay whole, while `U.S.A's` goes as `U.S A'S`.

### Offers and strikes
- A phrase matches whole words, even across punctuation. A phrase isn't expanded a second time.
- The address is never put into code, expanded or trimmed.
- Among equally cheap wordings the choice is fixed, but arbitrary.
- BARGAIN and TRIM start again from the whole message, and forget what the visitor approved or struck out.
- NO may name several words, and a code word that it names is out for the whole message.
- TO keeps an open offer, at a new price. SAY ends it.

### Trims
- An offer, a quote and a telegram all have a `Left out:` line while there are such words.
- Each occurrence of a small word goes or stays separately, and a phrase may match across one that goes.
- TRIM asks for a missing address before it counts the message's words. The limit of 100 is on words as
  they're written, however many each is charged as. It holds even if the book alone would be enough.
- The lowest price in a refusal is for the whole telegram, and may be that of leaving nothing out.
- A strike from a trim gets the best trim at the current address. If the whole message then fits, as it
  may after a shorter address, the clerk answers as in bargaining.
- A trim stays, whether it's open or approved, even if a new address means that it no longer fits or
  isn't needed. An approved trim ends once every word that it left out has been cut.

### Cuts
- If CUT has several reasons to refuse, the clerk gives the first of these: a word isn't in the message,
  no word would be left to send, an approved code word stands for a word. It refuses with no address too.
- Of several words that aren't in the message, the clerk names the first.
- CUT may name a word twice. A word that's both the visitor's own and an approved code word is only cut
  where it's their own.

### Advice
- A visitor who's short is told the first of these that applies:
  1. To leave, if they can't afford any telegram.
  2. To shorten the address, if even one word couldn't be sent there.
  3. To BARGAIN, unless they've approved an offer or have just heard that the book can't help.
  4. To TRIM, unless it would be refused.
  5. To CUT or SAY it in fewer words, if a cut of some one word would be accepted and would lower the
     price, even if not by enough.
  6. To SAY it in fewer or shorter words.
- While an approved trim stands, the clerk never suggests BARGAIN, even after a stray YES or NO.
- To cut a word that an approved code word stands for, the visitor is told to BARGAIN first. While an
  approved trim stands, they're told to TRIM first, or to SAY it again if TRIM would be refused.
