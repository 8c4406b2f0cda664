# Notes

## Open questions
SPEC.md is a short brief. These are the choices that its owner is likeliest to want changed.

- **Do two lists that name the same reusable thing stack?** Not if they ask it of the same person
  for the same outing: "cabin" and "winter" each asking for a rain jacket gives one. Activities
  that overlap in time do stack. Used-up and washable things always add, so two different
  templates that each ask for a pair of socks a day give two a day.
- **Can a thing be both shared and used up?** An item has one kind. Toothpaste is marked used up,
  and gets a rule that isn't per person, such as `people / 40` a day.
- **Where does the weather come from?** A parent types it in. The service calls nobody.
- **Which trips does a sitter see?** All of the household's, until a parent removes them.
- **Do two trips compete for the same things?** No. Each is compared with all that the family owns,
  and a trip doesn't lower the count of what was used up.

## Rules that must always hold
1. We never run out: what gets used up is added across the whole trip, and there's something clean
   to wear every day, given the laundry that's planned.
2. We don't carry more of a reusable thing than is needed at one time, and never fewer.
3. Every quantity is a whole number, and its reasons add up to it.
4. Nothing that we own is counted twice, and we're only told that something is missing if it is.
5. Changing a trip never loses a check mark, and doing what the list says to add and remove leaves
   the bags exactly right.
6. Only our household sees our lists. Grandparents and sitters can check things off, and only
   parents can change anything else.
