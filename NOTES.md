# Notes

## Open questions
None.

## Rules that must always hold
1. Every released answer fits its word limit, with all of its handwriting and the facts filled in.
2. A fact has the same value everywhere in one application.
3. A passage never appears unless the introductions that it depends on came before it.
4. Every required topic that an answer doesn't cover is named.
5. No passage appears twice in one application, in either version.
6. Nothing is released with an outdated fact.
7. What's released is the text that I reviewed, and it never changes afterward.
8. Every fact that a passage or an unreleased application mentions exists, and so does every
   introduction. Passages never need one another in a circle.
9. An application's questions are in the order of their numbers, with no number twice.
10. A client without a valid token can't read or change anything.
11. My handwriting goes only when I erase it, write over all of its topics, drop its question or
    discard its application.
12. No command leaves a handwritten text with a topic that its question lacks.
13. An application has a release only if that text was reviewed and released for that very
    application.
14. A release has every pinned passage in its own answer, in any version that I fixed, and no barred
    passage.
15. A draft names every pin that it doesn't place, and that passage appears nowhere in it.
16. No pin or bar makes a passage repeat, lose its introduction or push an answer over its limit.
17. In an unreleased application, a pin's question, passage and version all exist.
18. A copy begins with exactly its original's questions, handwriting, pins and bars, and with no
    release.
19. Making a copy changes no other application, and editing either one never changes the other.
20. My commands read, change and release only the application that I opened, never another of its
    name.
21. Pasting back a draft, a review or a release changes no fact.
22. A draft with no `NOTE` places as many pins, and then covers as many topics, as the rules allow.

## Other rules
- A server holds one organization, and every writer who has a token may do everything.
- Saving a passage approves it.
- A word is whatever stands between spaces, so "well-fed" and "food—and" are one word each.
- A release may leave topics uncovered, if it names them.
- Facts are judged by the day of release, in UTC, and not by the funder's deadline.
- Handwriting takes its words first. The search places as many pins as it can over the whole
  application, then covers as many required topics as it can, and counts all pins alike and all
  topics alike. It then drops unpinned passages that add no topic, and uses long versions where they
  fit.
- The search has a fixed budget. If that runs out, the draft has a `NOTE` that more might be covered.
  Such a draft is good enough to release. It misses no unused passage that's pinned or would cover
  another topic, and fits in the answer along with any introductions that it lacks. Nor does it do
  worse than filling the answers in order, with the pins and then the briefest passages first.
- Even a search that's cut short places every pin, if all would fit in their briefest allowed
  versions, with each unpinned introduction in the first answer that needs it.
- The same library, questions, pins and bars always give the same draft.
- A passage goes in an answer only if it's pinned there, is on one of its topics, or introduces a
  passage in it. So one that adds no topic may stay, if it brings an introduction that a later answer
  needs.
- A handwritten topic lets a passage into an answer only if one in a later answer needs it, directly
  or not. Even then it goes in the first answer that needs it, if either version fits with the rest of
  that answer. Any introduction that was there only for its sake has to move too, and fit.
- Of two choices that place as many pins and cover as many topics, the search prefers one that needs
  no such passage on a handwritten topic, even if the other would leave room for a long version.
- An introduction may be either version, in the same answer or one with a lower number.
- An answer follows the order of its question's topics, apart from introductions. Pinned passages
  that are on none of them follow the others, by name, before the handwriting.
- A pinned passage is placed by its handwritten topics only if it has no other of the question's. So
  is one that's there only for a later answer. If a passage that's pinned to its own answer, or on an
  open topic of it, needs it too, it's placed as that one's introduction.
- An unplaced pin's reason names every introduction, direct or not, that's barred or pinned to a later
  answer. If there's none, it names one whose own pin isn't placed, or else says that there's no room.
- A passage has one pin or bar in an application, so `PIN` and `BAR` replace the last. Neither is
  refused for lack of room or for clashing with another.
- Entering a question again keeps its pins, and `DROP` removes them.
- A bar outlasts its passage, and holds for a later one of that name. `FREE` removes it meanwhile, but
  `BAR` needs a passage that exists.
- `PIN`, `BAR`, `FREE` and `SPARE` get `ERR released` before `ERR missing`, and that before `ERR full`.
- `SPARE` counts handwritten topics among the question's, and lists a passage even if its introduction
  is barred. Its last line always has one form, even in `OK 1 words left`.
- Repeats are judged by name, so the same words under two names are two passages, and a passage
  that's reworded by `WRITE` can turn up in another answer.
- Each version has its own topics, and a passage may have just one version.
- A question keeps several handwritten texts, and no two share a topic. They end the answer, each
  placed by whichever of its topics comes first in the question, and passages get the words that are
  left. They don't stand in for an introduction.
- Data from an earlier build may have a text with a topic that its question lacks. It comes last,
  even if the question has its other topics, until it's erased or the question has them all again.
  Until then, a `QUESTION` without that topic is refused, even if it only corrects the limit.
- A `WRITE` that's refused gets `ERR missing` before `ERR used`, and that before `ERR over`.
- If a question's handwriting grows past the limit after it's saved, the review asks for it again.
- A review asks only about the facts that the draft uses. `KEEP` and `REPLACE` change the fact for
  every application that isn't released, and need a date that hasn't passed.
- A review asks about stale facts, then overlong answers, and then unplaced pins, by number and then
  name. `PIN`, `BAR` and `FREE` carry it on, as `WRITE` does, and `SPARE` leaves it where it was.
- `RELEASE` gets `ERR changed` if the pins or bars differ from those reviewed, even if the text
  wouldn't.
- `DRAFT`, `NEW`, `COPY`, `OPEN` or a lost connection ends a review, and what was answered stays
  saved.
- The `ERR changed` for an application whose name has been taken comes before any refusal about the
  new one, or about a fact or passage that the command names. It leaves a review where it was.
- `RELEASE` then gets `ERR order` if no review was ready, `ERR released` if the new one is released,
  and otherwise `ERR changed`, even if it has the same questions.
- A change is seen only once it's on disk. If its connection is lost first, it may still be saved.
- A release needs no more than 64 MiB, along with its application. If it's larger, `RELEASE` gets
  `ERR full` and changes nothing.
- A released application can be read, copied or discarded, but not edited.
- `COPY` is refused if its original has something that an unreleased application can't: a mention of
  a fact that's been forgotten, a pin of a passage or a version that's gone, or a text that an earlier
  build left with a topic that its question lacks. The refusal names the first such thing. Saving the
  fact or passage again lets it through, as does mending the text. A released text can't be mended, so
  that application has to be pasted.
- `COPY` gets `ERR missing` for its original, then `ERR exists`, then `ERR full`, and only then
  `ERR missing` for a fact, passage, version or topic. A stale fact, an overlong answer or an unplaced
  pin doesn't stop it, and nor does a bar whose passage is gone.
- Text can mention only facts that exist, and braces have no other use in it. A new value for a fact
  can't have braces at all.
- A fact can't be removed while a passage or an unreleased application mentions it, nor a passage
  while another needs it or an unreleased application pins it.
- Any run of white space becomes one space, so an answer is one paragraph. Control characters are
  refused.
- A first line that isn't `HELLO` and a valid token closes the connection. After that, a mistake
  doesn't, but two hours of silence do.
- The quotas are 2,000 facts, 1,000 passages and 5,000 applications. Questions are numbered 1 to 50,
  and a word limit is 1 to 10,000. A line is at most 16,384 bytes, a fact's value 500 and a name 40.
  A list has at most 20 names, and a text at most 50 mentions of facts. An application keeps at most
  1,000 pins and bars.
