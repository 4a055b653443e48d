# Grant Answers That Fit

This is a server for grant writers, who describe the same organization again and again under
different word limits. You keep your approved passages in it, in long and short versions, and enter
a funder's questions. It fits passages to each word limit without repeating any, names the topics
that it couldn't cover, and asks about outdated facts before it releases the text. You talk to it
over TCP, a line at a time.

## Running it

Build the server, and start it with a token for each writer.

    stet build
    TOKENS=ann:a-token-for-trying-it-out tmp/main --listen 127.0.0.1:7000

`TOKENS` lists `name:token` pairs, with commas between them. For real use, make each token at
random, as `python3 -c 'import secrets; print(secrets.token_hex(16))'` does. Nothing is encrypted,
so use a tunnel to reach the server from another machine. It saves its data in the folder that
`DATA` names, or else in `./data`.

## Your first application

In another terminal, connect with `nc 127.0.0.1 7000`, and type the lines that are marked `>`. They
save a fact and three passages, enter two questions, and then review and release the answers. Your
release will have the date on which you make it.

    > HELLO a-token-for-trying-it-out
    OK hello ann; HELP lists the commands
    > FACT families 2020-12-31 900
    OK saved
    > LONG about mission,history We began in a garage, and now feed {families} families.
    OK saved
    > SHORT about mission We feed {families} families.
    OK saved
    > SHORT van programs Fresh Wheels is our van.
    OK saved
    > SHORT results outcomes Fresh Wheels reached {families} homes.
    OK saved
    > NEEDS results van
    OK saved
    > NEW oak-fund
    OK oak-fund is open
    > QUESTION 1 8 mission Who are you?
    OK saved
    > QUESTION 2 20 outcomes,budget,staff What will you do?
    OK saved
    > WRITE 2 budget We ask for $5,000.
    OK saved
    > REVIEW
    STALE families 2020-12-31 900
    ASK fact families is out of date. KEEP good-through, or REPLACE good-through value?
    > REPLACE 2099-12-31 over 1,200
    QUESTION 1 8 mission Who are you?
    ANSWER 1 We feed over 1,200 families.
    USES 1 about/short
    WORDS 1 5 of 8
    QUESTION 2 20 outcomes,budget,staff What will you do?
    ANSWER 2 Fresh Wheels is our van. Fresh Wheels reached over 1,200 homes. We ask for $5,000.
    USES 2 van/short results/short handwritten
    WORDS 2 15 of 20
    UNCOVERED 2 staff
    CITES families 2099-12-31 over 1,200
    ASK ready with 2 answers, 1 topic uncovered. WRITE a replacement, or RELEASE?
    > RELEASE
    QUESTION 1 8 mission Who are you?
    ANSWER 1 We feed over 1,200 families.
    WORDS 1 5 of 8
    QUESTION 2 20 outcomes,budget,staff What will you do?
    ANSWER 2 Fresh Wheels is our van. Fresh Wheels reached over 1,200 homes. We ask for $5,000.
    WORDS 2 15 of 20
    UNCOVERED 2 staff
    CITES families 2099-12-31 over 1,200
    OK released 2027-01-09: 2 answers, 1 topic uncovered

The first answer uses the short version of `about`, since the long one wouldn't fit in 8 words. The
second has `van` because `results` needs it as an introduction, and ends with your own text, which
is called handwriting. Nothing is on the topic `staff`, so the release names it as uncovered.
`CITES` lines give the facts that the text uses. They aren't commands, so you can paste a draft or a
release into a new application to reuse its questions.

To overrule a draft's choice, `PIN` a passage to an answer or `BAR` it from the application. If a
pin can't be placed, an `UNPLACED` line says why, and the review stops there. To reuse your work for
the next funder, `COPY` the application, whether or not it's released. The copy is drafted from
today's passages and facts, and needs a review of its own.

## The commands

A request is one line of UTF-8, and its command is in capitals. Names use `a-z`, `0-9` and `-`, and
lists have commas and no spaces. A reply ends at the line that begins with `OK`, `ASK` or `ERR`, and
[src/refusal.stet](src/refusal.stet) explains the word after `ERR`. [NOTES.md](NOTES.md) has the
finer rules and the quotas.

| Command | What it does |
|-|-|
| `FACT name good-through value` | Saves a fact, and the last day that it's good |
| `LONG passage topics text`, `SHORT …` | Saves a version of a passage, with facts as `{name}` |
| `NEEDS passage [introductions]` | Sets or clears the passages that have to come before it |
| `FACTS`, `PASSAGES`, `PASSAGE name` | Show the library |
| `FORGET fact`, `RETIRE passage` | Remove from it |
| `NEW application`, `OPEN application` | Choose the application to work on |
| `COPY original name` | Starts an application from an earlier one, and opens it |
| `APPLICATIONS`, `DISCARD application` | List or remove applications |
| `QUESTION number limit topics prompt` | Saves a question, with its word limit and required topics |
| `QUESTIONS` | Lists the questions, handwriting, pins and bars |
| `DROP number` | Removes a question, with its handwriting and pins |
| `DRAFT` | Chooses passages, and shows the answers |
| `WRITE number topics text` | Uses your own text for those topics |
| `ERASE number [topic]` | Removes your whole text that has that topic, or all of the question's |
| `PIN number passage` | Puts it in that answer. `passage/long` or `passage/short` fixes the version |
| `BAR passage` | Keeps it out of every answer, even as an introduction |
| `FREE passage` | Removes its pin or bar |
| `SPARE number` | Shows what else that answer could use, and how many words are left |
| `REVIEW` | Asks about each stale fact, overlong answer and unplaced pin, and then whether to release |
| `KEEP good-through`, `REPLACE good-through value` | Answer the review about a fact |
| `RELEASE`, `TEXT` | Release the reviewed text, or show it again |
| `HELP`, `QUIT` | List the commands, or leave |

## What to watch for

When you write:
- `REPLACE` answers the fact that was last asked about. If you make a typo in it, correct that with
  `FACT` and `REVIEW` again, since a second `REPLACE` would overwrite the next stale fact.
- A copy and its unreleased original share their facts, such as the amount that you ask for. If you
  change one, even in the copy's review, it changes in both. Give each amount a fact of its own.
- `SPARE` drafts afresh, so after a colleague's edit it can differ from the draft under review.
- If you enter a question's number again, it keeps its handwriting and its pins, even under a new
  prompt. To use the number for a different question, `DROP` it first.
- A mistyped command such as `NWE pine` or `newpine` leaves the last application open, and questions
  that you paste after it replace that application's own.
- A `NOTE` in a draft says that the search was cut short, so another choice might cover more topics
  or place another pin. That can happen at an everyday size, and the release doesn't repeat it.

When you run the server:
- A saved journal that has been cut short may open with less data, or not at all. If it opens, only
  the server's log says so. Keep backups of the data folder.
- Data from earlier builds opens as it is, but they may not open it afterward. Copy the folder first
  if you may want to go back.
- All of the data is also held in memory, and the quotas allow far more than would fit.

## What's proved, and what's only tested

`stet prove --thorough` proves these rules for every input:
- Every released answer fits its word limit with the facts filled in, and none of those facts was
  out of date on the day of release.
- An answer is made of just the library's passages and your handwriting, and each `{fact}` has the
  same value everywhere in the application. That doesn't cover a figure that you type without
  braces, or braces that an earlier build let into a fact's value.
- A draft names exactly the required topics that its texts aren't tagged with, and the pins that it
  doesn't place. A release names the same topics.
- A release is the text that a review showed you, for that very application, and no command changes
  it except to discard it. It's accepted exactly when the application isn't released yet, and the
  reviewed draft fits, places its pins, has no stale fact and still matches what's saved.
- Your edits, drafts and releases are of the application that's open, and never of another that has
  taken its name. Each change that's saved alters at most one application.
- An edit removes only the handwriting, pins and bars that it replaces or is asked to remove. A copy
  begins with exactly its original's questions, handwriting, pins and bars.
- No command leaves a passage or an unreleased application without a fact, an introduction or a
  pinned passage that it relies on, or makes passages need one another in a circle.
- A client can't reach the saved data until its token has been accepted.

The proofs begin with a parsed command and a date, and end with the reply's text. They trust Stet's
store and its token check, and assume that the saved data is as this program left it. They don't say
that drafting always finishes, or that a change which is accepted will reach the disk.

The search that chooses passages isn't proved, so every draft is checked as it's made. The check is
that no passage appears twice, comes without its introductions, or goes against a pin or a bar. In
the same way, every command is checked for white space that could begin a new line in a reply. A
check that failed would close the connection and show nothing.

The rest is only tested, by `stet test --thorough --scripts`:
- The tests compare drafts with a slow model, to check that they place as many pins and cover as
  many topics as they can, and are marked as cut short if they might not. The model also checks the
  order of the passages and the use of long versions.
- Five drafts that are cut short have to keep their exact replies, and the search mustn't allocate
  memory at each step. No test checks how long a draft takes.
- A plain model predicts the replies to two writers' random commands. With fixed examples, that
  tests parsing, dates, the wording and order of refusals, `SPARE`, and that pasting a reply back
  changes no fact.
- It's only tested that `NEW`, `COPY` and `OPEN` open the application that they name, that a command
  shows what it looked up, and that it saves just its own change. So it rests partly on tests that
  editing a copy never changes its original, and that only `DISCARD` removes a whole application.
- Other tests cover mistyped commands, strangers, writers who act at once, crashes, a failing disk,
  an earlier build's data and the quotas. The largest application is too slow for them, so
  [slow/most_handwriting.py](slow/most_handwriting.py) is run by hand.
