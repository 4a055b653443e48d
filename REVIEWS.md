# Reviews

## 2027-01-08, of af68aca

### Bug: a review moves on to a colleague's new application, overwrites its text and releases it
On a fresh server, with two connections:

    ann> NEW oak
    ann> QUESTION 1 20 budget What will it cost?
    ann> REVIEW                                 ASK ready … WRITE a replacement, or RELEASE?
    bob> DISCARD oak
    bob> NEW oak
    bob> QUESTION 1 20 budget What will it cost?
    bob> WRITE 1 budget We ask for $8,000.
    ann> WRITE 1 budget We ask for $5,000.      ASK ready … WRITE a replacement, or RELEASE?
    ann> RELEASE                                OK released

**The right answer:** Ann's review doesn't release Bob's application until she begins a new `REVIEW`.
NOTES.md says, "A review is of one application. If that's discarded, the review can't release another
of its name, even one with the same questions." Nor should her answer to the old review replace Bob's
text, which she has never seen, in an application that she never opened.

**What it did:** Bob's sentence is gone for good, and his application is released with Ann's, so he
can't edit it (`ERR released`). The draft that she's shown is just what her own application would have
given, and nothing tells her that it's another.

The review crosses over in the same way after `PIN`, `BAR`, `ERASE` or `KEEP`, and when the name is
taken by `COPY pine oak`. A `RELEASE` with no such step before it rightly gets `ERR changed`, but a
`WRITE` and a second `RELEASE` then go through.

### For the owner to decide
Each of these was seen, and could hurt a writer.
1. **Outside a review too, an open application is only a name.** Ann has oak open and discards it. Bob
   sends `NEW oak`, and writes question 2. Ann's `DROP 2` gets `OK removed`, and takes his text.
2. **A missing space leaves the original open.** `COPYoak pine` and `NEWpine` get `ERR unknown`, and
   the questions that follow replace oak's, with `OK saved`. A reader could take "its first letters
   spell `COPY`" to cover these, though `Newton` is meant to leave it open.
3. **Some released applications can't be copied,** though the ticket gives no such refusal. This is
   the open question in NOTES.md. `FORGET amount` and `RETIRE about` get `OK removed`, and then `COPY`
   gets `ERR missing`. An old release whose text lost its topic can never be copied.
4. **Old data can release a mention that isn't filled in.** Builds before 23887a7 accepted
   `FACT br 2020-01-01 about {families}`. Today, a text that mentions `{br}` is copied, reviewed with
   `KEEP`, and released as `We have about {families}.`
5. **Pasting `TEXT` back turns facts back.** A writer might do so to reuse a release's questions. Its
   `FACT` lines are commands too, so families went from 1,500 to last year's 900 for every unreleased
   application, with `OK saved`.
6. **Handwriting outlasts its prompt,** as README.md warns. After `QUESTION 2 15 programs,budget What
   did you spend last year?`, the answer still ends `We ask for $5,000.` Copies will make this common.
7. **Copies can fill the memory,** as README.md warns. Thirty copies of the largest application took
   3 s, and raised the server from 110 MB to 590 MB, which a restart needs again. The quota is 5,000.
8. **A journal that's cut short opens with less data.** Cut to half, it gave 7 of 31 applications, and
   only the server's log said so. That's how Stet's store recovers from a crash. An emptied, missing or
   corrupted journal stops the server from starting.

### Tried, with nothing else found
- **Drafts:** 1,500 small random libraries with pins, bars and handwriting, against a separate search of
  every choice. 200 of a real size, for missed, needless and needlessly short passages. 24 at the
  quotas, each drafted in 0.2 s or less. Each application's copy gave the same draft.
- **Input:** garbled `COPY` lines, lines at the size limit and split across packets, a 30 MB line, a
  connection lost in mid-line, odd Unicode, dates and numbers at their edges, and a stranger.
- **Saved data:** opening and copying the data of five earlier builds, killing the server while eight
  writers copy, a second server on one folder, a linked folder, a folder replaced while in use, and
  slow/most_handwriting.py.
- **Proofs:** in a scratch clone, `COPY` was made to empty its original, and `QUESTION` to alter oak
  whichever application is open. `stet prove` still passed. The program does neither, but README.md
  called both proved impossible.

## 2027-01-08, a second review, of ac33635
No new bug was found. The code hasn't changed since the review above, so its bug still stands.

### For the owner to decide
Each of these was seen. The rules allow them, or can be read to.
1. **Handwriting in one answer can empty a later one.** On a fresh server:

       SHORT van programs Fresh Wheels is our van.
       SHORT results outcomes Fresh Wheels reached 900 homes.
       NEEDS results van
       NEW oak
       QUESTION 1 100 programs What do you do?
       QUESTION 2 5 outcomes What came of it?
       PIN 2 results
       REVIEW                                    ASK ready with 2 answers, 0 topics uncovered …
       WRITE 1 programs We also run a pantry.    UNPLACED 2 results no room was found for it …

   Answer 1 has 95 words left for van's 5, and the draft has no `NOTE`. Without the pin, it has
   `UNCOVERED 2 outcomes`. `PIN 1 van` mends it, but no reply names van. NOTES.md reads both ways:
   passages get "the words and topics that are left", yet one that adds no topic may stay "if it
   brings an introduction that a later answer needs". If the second is meant here, this is a bug.
2. **A review doesn't say that the search was cut short when it asks about a pin.** With 38 passages,
   18 tight questions and 12 pins, it said "no room was found" and "make room?". There was room:
   pinning the rest by hand got `ASK ready`, with every topic covered. Only `DRAFT` had the `NOTE`.
   That happened in 18 of 600 applications that were built to fit, with 12 to 24 questions each.
3. **A search can be cut short at an everyday size, and miss a good deal.** Of 2,000 random
   applications with 12 to 50 passages and 4 to 12 questions, 213 had a `NOTE`. One that was built to
   fit, with 33 passages and 12 questions, left 6 of its 33 topics uncovered. The release has no `NOTE`.
4. **A second `REPLACE` goes to the next stale fact.** With families and budget both stale, a writer
   sends `REPLACE 2030-12-31 1,20`, and corrects it by `REPLACE 2030-12-31 1,200` without reading the
   next question. The answer is then `We feed 1,20 families on 1,200 a year.`, and the library's budget
   is overwritten.
5. **A copy's review changes what its unreleased original asks for,** as NOTES.md implies. Both say
   `We ask for {amount}.`, as in the ticket. After `REPLACE 2030-12-31 $50,000` in the copy, the
   original's review goes straight to `ASK ready`, with $50,000 in place of $5,000.
6. **`SPARE` can describe another draft than the one under review.** After a colleague saved a briefer
   passage, it listed the reviewed passage as unused, and gave 7 words left. `RELEASE` then released
   that passage, with 4 words left.

### Tried, with nothing else found
- **Drafts with a known answer:** 1,600 applications that were built so that every topic and pin fits.
  Each draft that fell short had its `NOTE`, and none broke the rule on pins that fit at their briefest.
  200 gave the same draft when entered in another order, and after a restart.
- **One change at a time:** pinning some of a draft's own passages, in 2,000 applications, never left
  a pin unplaced. Without the pins, none did worse than a separate model that fills answers in order.
- **Time:** 720 libraries of up to 1,000 passages, with introductions in hubs, chains, trees and
  layers. The slowest draft took 0.5 s.
- **Connections:** 900 commands piped in at once, with CRLF, a half-closed socket or junk after `QUIT`.
  A writer who stops reading, 3,000 who leave as a review begins, pasted HTTP, and signing in after
  300 wrong tokens from the same address.
- **Saved data:** 190,000 edits by six writers at once, through 12 kills and 12 orderly stops. No
  confirmed edit was lost, a release read the same, and neither memory nor the folder grew. A disk
  that refused a write gave `ERR down`, and the server recovered without a restart.
- **Reviews:** a colleague who removes a bar and puts it back, a second `RELEASE`, and editing a
  release whose fact has been forgotten.
- **Midnight, on the real clock:** reviews left silent for over an hour, on a fact's last good day.
  `RELEASE` went through a second before midnight UTC, and got `ERR stale` just after.
