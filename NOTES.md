# Notes

## Open questions
None.

## Rules that must always hold
No pin or bar overrides any of these.

1. Every released answer fits its word limit, with all of its handwriting and the facts filled in.
   No passage pushes even a draft's answer over it.
2. A fact has the same value everywhere in one application.
3. A passage never appears unless the introductions that it depends on came before it.
4. Every required topic that an answer doesn't cover is named.
5. No passage appears twice in one application, in either version.
6. Nothing is released with an outdated fact.
7. An application's release is the text that I reviewed and released for that very application, and
   it never changes afterward.
8. Every fact that a passage or an unreleased application mentions exists. So does every
   introduction, and the question, passage and version of every pin in an unreleased application.
   Passages never need one another in a circle.
9. An application's questions are in the order of their numbers, with no number twice.
10. A client without a valid token can't read or change anything.
11. My handwriting goes only when I erase it, write over all of its topics, drop its question or
    discard its application.
12. No command leaves a handwritten text with a topic that its question lacks.
13. A release has every pinned passage in its own answer, in any version that I fixed, and no barred
    passage. A draft names every pin that it doesn't place, and that passage appears nowhere in it.
14. A copy begins with exactly its original's questions, handwriting, pins and bars, and with no
    release. Making it changes no other application, and editing either one never changes the other.
15. My commands read, change and release only the application that I opened, never another of its
    name.
16. Pasting back a draft, a review or a release changes no fact.
17. A draft with no `NOTE` places as many pins, and then covers as many topics, as the rules allow.

## Other rules

### The library
- A server holds one organization. Every writer who has a token may do everything, and saving a
  passage approves it.
- Each version has its own topics, and a passage may have just one version. Repeats are judged by
  name, so the same words under two names, or reworded by `WRITE`, don't count as one.
- A word is whatever stands between spaces, so "well-fed" and "food—and" are one word each. Any run
  of white space becomes one space, and control characters are refused.
- Braces in a text can only mention a fact, and a new value for a fact can't have them at all.
- `FORGET` and `RETIRE` get `ERR used` if they would break rule 8. A release holds on to nothing in
  the library.

### Choosing passages
- Handwriting takes its words first. The search is over the whole application, and counts all pins
  alike and all topics alike. It then drops unpinned passages that add no topic, and uses long
  versions where they fit. The same library, questions, pins and bars always give the same draft.
- The search has a fixed budget. A draft that's cut short can still be released, and has its `NOTE`
  in `DRAFT` and when a review asks about a pin or whether to release. It misses no unused passage
  that's pinned or would cover another topic, and fits along with any introductions that it lacks.
  It does no worse than filling the answers in order, with the pins and then the briefest passages
  first. It places every pin if all would fit in their briefest allowed versions, with each unpinned
  introduction in the first answer that needs it.
- A passage goes in an answer only if it's pinned there, is on one of its topics, or introduces a
  passage in it. An introduction may be either version, in the same answer or one with a lower
  number, so a passage that adds no topic may stay for a later answer's sake.
- Handwriting displaces the passages on its topics, unless one in a later answer needs such a
  passage, directly or not. Even then it goes in the first answer that needs it, if either version
  fits there along with any introduction that was kept only for its sake. Of two choices that place
  as many pins and cover as many topics, the search prefers one that needs no such passage, even at
  the cost of a long version.
- An answer follows the order of its question's topics, apart from introductions. A handwritten
  topic counts only for a passage that's pinned or is there just for a later answer, and has no
  other of the question's. Pins that are on none of them follow, by name.

### Handwriting
- A question keeps several texts, and no two share a topic. They end the answer, each placed by
  whichever of its topics comes first in the question, and don't stand in for an introduction.
- `WRITE` replaces each text whose topics are all among its own. It gets `ERR missing` for an
  unknown fact, question or topic, then `ERR used` if it has just some of a text's topics, and then
  `ERR over` if the texts together wouldn't fit. A `QUESTION` that lacks a text's topic gets
  `ERR used`.
- Data from an earlier build may have a text with a topic that its question lacks. It comes last
  until it's erased or the question has all of its topics again. Until then, a `QUESTION` without
  that topic is refused, even if it only corrects the limit.

### Pins and bars
- A passage has one pin or bar in an application, so `PIN` and `BAR` replace the last. Neither is
  refused for lack of room or for clashing with another. Both get `ERR missing` before `ERR full`.
- A bar outlasts its passage, and holds for a later one of that name. `FREE` removes it meanwhile,
  but `BAR` needs a passage that exists.
- An unplaced pin's reason names every introduction, direct or not, that's barred or pinned to a
  later answer. If there's none, it names one whose own pin isn't placed, or else says that there's
  no room.
- `SPARE` lists the versions on any of the question's topics, even handwritten ones, unless their
  passage is in the draft, pinned or barred. It lists one even if its introduction is barred, and
  its last line always has one form, even in `OK 1 words left`.

### Reviews and releases
- A review asks about the draft's stale facts, then handwriting that has grown past its limit, and
  then unplaced pins, by number and then name. Facts are judged by the day of release, in UTC, so
  `KEEP` and `REPLACE` need a date that hasn't passed. They change the fact for every application
  that isn't released.
- `WRITE`, `ERASE`, `PIN`, `BAR` and `FREE` carry a review on. `DRAFT`, `NEW`, `COPY`, `OPEN` or a
  lost connection ends it, and what was answered stays saved. `QUESTION`, `DROP` and `SPARE` leave
  it where it was.
- `RELEASE` gets `ERR changed` if the pins or bars differ from those reviewed, even if the text
  wouldn't. It gets `ERR full`, and changes nothing, if the release and its application would need
  more than 64 MiB.
- A released application can be read, copied or discarded. An edit or `SPARE` gets `ERR released`
  before any refusal about what it names, except that a `WRITE` with an unknown fact gets
  `ERR missing`.

### Copies and the open application
- `COPY` gets `ERR missing` for its original, then `ERR exists`, and then `ERR full`. After those,
  it gets `ERR missing` if the copy would break rule 8 or 12, and names the first fact, passage,
  version or topic that's lacking. Saving that again or mending the text lets it through, but a
  released text can't be mended, so that application has to be pasted. A stale fact, an overlong
  answer, an unplaced pin or a bar whose passage is gone doesn't stop it.
- If my open application is discarded, commands about it get `ERR missing`. Once another takes its
  name they get `ERR changed`, before any other refusal about what they name, and leave a review
  where it was. But `KEEP` and `REPLACE` still save their fact, and end the review. And `RELEASE`
  first gets `ERR order` if no review was ready, or `ERR released` if the new application is
  released.
- If a line is refused, and its first letters spell `NEW`, `COPY` or `OPEN` in any mix of capitals
  and small letters, no application is left open and any review ends. That goes for `new pine`, and
  for stray prose such as `New families come`. In capitals, it holds whatever letters follow, as in
  `COPYoak pine` or `NEWS`.

### Connections and quotas
- A first line that isn't `HELLO` and a valid token closes the connection. After that, a mistake
  doesn't, but two hours of silence do.
- A change is seen only once it's on disk. If its connection is lost first, it may still be saved.
- The quotas are 2,000 facts, 1,000 passages and 5,000 applications. Questions are numbered 1 to 50,
  and a word limit is 1 to 10,000. A line is at most 16,384 bytes, a fact's value 500 and a name 40.
  A list has at most 20 names, and a text at most 50 mentions of facts. An application keeps at most
  1,000 pins and bars.
