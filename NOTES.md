# Notes

## Open questions about the spec
- **Whose allowance is it?** The spec has no names or tickets, so each connection is one visitor with
  a fresh allowance. Anyone who connects again gets another, and nothing is saved.
- **What if a visitor's own word is also a code word?** Sent as it is, it would be expanded into a
  phrase that they never wrote. So it goes in inverted commas, which count as one more word.
- **What does "cheapest" mean once the visitor turns a substitution down?** The cheapest wording that
  doesn't use that code word anywhere in the message.

## What must always hold
1. The clerk's suggestion is the cheapest wording that the book allows, even where phrases overlap.
2. Expanding my telegram gives back my words, in order.
3. The items on my bill add up to the price that I was last quoted, and that's what I pay.
4. Nothing is sent that I can't pay for, and nothing that I can pay for is refused over money.
5. No code word is sent unless I approved it.
6. I only pay when a telegram is sent, and never twice for one telegram.
