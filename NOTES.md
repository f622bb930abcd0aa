# Notes

## Open questions
SPEC.md leaves these open. Each has the answer that the program gives today.

- **Is a returning visitor free even if every claim on them has lapsed?** Yes, since the spec says "never". The first in line greets them and stays first.
- **Who may say that a visitor only wanted directions?** The salesperson who is with them, as well as the desk. That can be abused to win a turn back, so such a visit earns no claim and no credit, and the history names who said so.
- **How is credit divided?** Equally, among those whose claim on the buyer hasn't lapsed when the sale is recorded. It isn't weighted by time or by visits.
- **How many are "the set days"?** 30 until a manager sets them. A new number applies from each claim's next contact, so it neither revives a claim nor cuts one short.

## Rules that must always hold
1. Serving a returning customer never costs me my place.
2. Being skipped for language never costs me my place.
3. A new visitor goes to the first free person in line who can serve them, and nobody else can take them.
4. A turn that I spent on someone who only wanted directions comes back, once, in the place that it had.
5. My customer comes back to me until the set days have passed without contact, and no longer.
6. The shares of a sale are whole percentages that total exactly 100, and nobody with a claim is left out.
7. Whenever my place changes, the history says why, and nobody can rewrite the history or a sale.
