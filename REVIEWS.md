# Reviews

## 2027-01-08, of af68aca

### Bug: a review moves on to a colleague's new application, overwrites its text and releases it
On a fresh server, with two connections:

    ann> NEW oak
    ann> QUESTION 1 20 budget What will it cost?
    ann> REVIEW                                 ASK ready … WRITE a replacement, or RELEASE?
    bob> DISCARD oak
    bob> NEW oak
    bob> QUESTION 1 20 budget What will it cost?
    bob> WRITE 1 budget We ask for $8,000.
    ann> WRITE 1 budget We ask for $5,000.      ASK ready … WRITE a replacement, or RELEASE?
    ann> RELEASE                                OK released

**The right answer:** Ann's review doesn't release Bob's application until she begins a new `REVIEW`.
NOTES.md says, "A review is of one application. If that's discarded, the review can't release another
of its name, even one with the same questions." Nor should her answer to the old review replace Bob's
text, which she has never seen, in an application that she never opened.

**What it did:** Bob's sentence is gone for good, and his application is released with Ann's, so he
can't edit it (`ERR released`). The draft that she's shown is just what her own application would have
given, and nothing tells her that it's another.

The review crosses over in the same way after `PIN`, `BAR`, `ERASE` or `KEEP`, and when the name is
taken by `COPY pine oak`. A `RELEASE` with no such step before it rightly gets `ERR changed`, but a
`WRITE` and a second `RELEASE` then go through.

### For the owner to decide
Each of these was seen, and could hurt a writer.
1. **Outside a review too, an open application is only a name.** Ann has oak open and discards it. Bob
   sends `NEW oak`, and writes question 2. Ann's `DROP 2` gets `OK removed`, and takes his text.
2. **A missing space leaves the original open.** `COPYoak pine` and `NEWpine` get `ERR unknown`, and
   the questions that follow replace oak's, with `OK saved`. A reader could take "its first letters
   spell `COPY`" to cover these, though `Newton` is meant to leave it open.
3. **Some released applications can't be copied,** though the ticket gives no such refusal. This is
   the open question in NOTES.md. `FORGET amount` and `RETIRE about` get `OK removed`, and then `COPY`
   gets `ERR missing`. An old release whose text lost its topic can never be copied.
4. **Old data can release a mention that isn't filled in.** Builds before 23887a7 accepted
   `FACT br 2020-01-01 about {families}`. Today, a text that mentions `{br}` is copied, reviewed with
   `KEEP`, and released as `We have about {families}.`
5. **Pasting `TEXT` back turns facts back.** A writer might do so to reuse a release's questions. Its
   `FACT` lines are commands too, so families went from 1,500 to last year's 900 for every unreleased
   application, with `OK saved`.
6. **Handwriting outlasts its prompt,** as README.md warns. After `QUESTION 2 15 programs,budget What
   did you spend last year?`, the answer still ends `We ask for $5,000.` Copies will make this common.
7. **Copies can fill the memory,** as README.md warns. Thirty copies of the largest application took
   3 s, and raised the server from 110 MB to 590 MB, which a restart needs again. The quota is 5,000.
8. **A journal that's cut short opens with less data.** Cut to half, it gave 7 of 31 applications, and
   only the server's log said so. That's how Stet's store recovers from a crash. An emptied, missing or
   corrupted journal stops the server from starting.

### Tried, with nothing else found
- **Drafts:** 1,500 small random libraries with pins, bars and handwriting, against a separate search of
  every choice. 200 of a real size, for missed, needless and needlessly short passages. 24 at the
  quotas, each drafted in 0.2 s or less. Each application's copy gave the same draft.
- **Input:** garbled `COPY` lines, lines at the size limit and split across packets, a 30 MB line, a
  connection lost in mid-line, odd Unicode, dates and numbers at their edges, and a stranger.
- **Saved data:** opening and copying the data of five earlier builds, killing the server while eight
  writers copy, a second server on one folder, a linked folder, a folder replaced while in use, and
  slow/most_handwriting.py.
- **Proofs:** in a scratch clone, `COPY` was made to empty its original, and `QUESTION` to alter oak
  whichever application is open. `stet prove` still passed. The program does neither, but README.md
  called both proved impossible.
