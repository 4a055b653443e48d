# Notes

## Open questions
- **Who approves a passage?** The spec has no step for it, so saving a passage approves it.
- **How does the funder count words?** Here a word is whatever stands between spaces, so
  "well-fed" and "food—and" are one word each. A funder who counts otherwise needs a lower limit.
- **May an application go out with a topic uncovered?** Here it may, and the release names the topic.
- **Is a fact outdated by the day of release, or by the funder's deadline?** Here it's the day of
  release, in UTC.
- **Does a server hold more than one organization?** Here it holds one, and every writer who has a
  token may do everything.

## Rules that must always hold
1. Every released answer fits its word limit, with the facts filled in.
2. A fact has the same value everywhere in one application.
3. A passage never appears unless the introductions that it depends on came before it.
4. Every required topic that an answer doesn't cover is named.
5. No passage appears twice in one application, in either version.
6. Nothing is released with an outdated fact.
7. What's released is the text that I reviewed, and it never changes afterward.
