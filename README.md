# Grant Answers That Fit

A TCP drafting dialogue for grant writers. Keep your organization's approved passages in long and
short versions, and enter a funder's questions. The server fits passages to each word limit without
repeating any, names the topics that it couldn't cover, and stops at outdated facts before it
releases the text.

## Running it

    stet build
    export TOKENS="ann:$(python3 -c 'import secrets; print(secrets.token_hex(16))')"
    echo "$TOKENS"
    tmp/main --listen 127.0.0.1:7000

`TOKENS` lists the writers, as `name:token` pairs with commas between them. Data is saved in the
folder that `DATA` names, or else in `./data`. Nothing is encrypted, so use a tunnel to reach the
server from another machine. All of the data is also held in memory, and the quotas allow far more
than would fit, since one release can be 64 MiB.

Data from earlier builds opens as it is, but they can't open it afterward. So copy the folder first
if you may want to go back.

Connect with a client such as `nc 127.0.0.1 7000`, and send `HELLO` and the token, which is the part
after the colon. Below, you type the lines that are marked `>`.

    > FACT families 2026-12-31 900
    OK saved
    > LONG about mission,history We began in a garage, and now feed {families} families.
    OK saved
    > SHORT about mission We feed {families} families.
    OK saved
    > SHORT van programs Fresh Wheels is our van.
    OK saved
    > SHORT results outcomes Fresh Wheels reached {families} homes.
    OK saved
    > NEEDS results van
    OK saved
    > NEW oak-fund
    OK oak-fund is open
    > QUESTION 1 8 mission Who are you?
    OK saved
    > QUESTION 2 20 outcomes,budget,staff What will you do?
    OK saved
    > REVIEW
    STALE families 2026-12-31 900
    ASK fact families is out of date. KEEP good-through, or REPLACE good-through value?
    > REPLACE 2030-12-31 over 1,200
    QUESTION 1 8 mission Who are you?
    ANSWER 1 We feed over 1,200 families.
    USES 1 about/short
    WORDS 1 5 of 8
    QUESTION 2 20 outcomes,budget,staff What will you do?
    ANSWER 2 Fresh Wheels is our van. Fresh Wheels reached over 1,200 homes.
    USES 2 van/short results/short
    WORDS 2 11 of 20
    UNCOVERED 2 budget,staff
    CITES families 2030-12-31 over 1,200
    ASK ready with 2 answers, 2 topics uncovered. WRITE a replacement, or RELEASE?

Now `WRITE 2 budget We ask for $5,000.` fills a gap and shows the draft again, and `RELEASE` makes
the text final. `CITES` lines give the facts that the text uses. They aren't commands, so you can
paste a draft or a release into a new application to reuse its questions.

### Choosing passages yourself

`PIN` puts a passage in an answer, and `BAR` keeps one out of the application. `SPARE` lists the
unused versions that are on a question's topics, with their words and topics. Here they carry on the
review above, before `RELEASE`.

    > SHORT seniors outcomes We bring hot meals to older adults.
    OK saved
    > SPARE 2
    SPARE seniors/short 7 outcomes
    OK 9 words left
    > PIN 2 seniors
    ...
    ANSWER 2 We bring hot meals to older adults.
    ...
    > BAR van
    ...
    > PIN 2 results
    UNPLACED 2 results it needs van, which is barred
    ASK pin results isn't placed. PIN it another way, FREE it, or make room?

Handwriting takes its words first. The draft then places as many pins as it can, along with their
introductions, and then covers as many topics as it can. `PIN` and `BAR` aren't refused for lack of
room or for clashing. Instead, the draft has an `UNPLACED` line for each pin that it leaves out, and
the review stops there. If a `NOTE` follows that line, the search was cut short, so there may be
room after all.

### Starting from an earlier application

`COPY` starts an application with another's questions, handwriting, pins and bars, and opens it. The
original may be released or not. The copy is drafted from today's passages and facts, and needs a
review of its own.

    > COPY oak-fund oak-2028
    OK oak-2028 is open

A released application doesn't hold on to the library. If a fact that its handwriting mentions has
gone, or a passage or version that it pins, `COPY` gets `ERR missing` and names it. Save that again,
and the copy can be made. `COPY` also gets `ERR missing` if an earlier build left a text with a topic
that its question lacks.

## The protocol

A request is one line of UTF-8, and its command is in capitals. Names use `a-z`, `0-9` and `-`, and
lists have commas and no spaces. A reply ends at the line that begins with `OK`, `ASK` or `ERR`. The
word after `ERR` is one of those in [src/refusal.stet](src/refusal.stet).

| Command | What it does |
|-|-|
| `FACT name good-through value` | Saves a fact, and the last day that it's good |
| `LONG passage topics text`, `SHORT …` | Saves a version of a passage, with facts as `{name}` |
| `NEEDS passage [introductions]` | Sets or clears the passages that have to come before it |
| `FACTS`, `PASSAGES`, `PASSAGE name` | Show the library |
| `FORGET fact`, `RETIRE passage` | Remove from it |
| `NEW application`, `OPEN application` | Choose the application to work on |
| `COPY original name` | Starts an application from an earlier one, and opens it |
| `APPLICATIONS`, `DISCARD application` | List or remove applications |
| `QUESTION number limit topics prompt` | Saves a question, with its word limit and required topics |
| `QUESTIONS`, `DROP number` | List the questions, handwriting, pins and bars, or remove a question |
| `DRAFT` | Chooses passages, and shows the answers |
| `WRITE number topics text` | Uses your own text for those topics |
| `ERASE number [topic]` | Removes your whole text that has that topic, or all of the question's |
| `PIN number passage` | Puts it in that answer. `passage/long` or `passage/short` fixes the version |
| `BAR passage` | Keeps it out of every answer, even as an introduction |
| `FREE passage` | Removes its pin or bar |
| `SPARE number` | Shows what else that answer could use, and how many words are left |
| `REVIEW` | Asks about each stale fact, overlong answer and unplaced pin, and then whether to release |
| `KEEP good-through`, `REPLACE good-through value` | Answer the review about a fact |
| `RELEASE`, `TEXT` | Release the reviewed text, or show it again |
| `HELP`, `QUIT` | List the commands, or leave |

A question keeps several handwritten texts. `WRITE` replaces each one whose topics are all among its
own, so to replace a whole answer, `WRITE` with all of its topics. It gets `ERR used` if it has just
some of a text's topics, and `ERR over` if the texts together wouldn't fit.

Handwriting displaces the passages on its topics. But one of them can still go in that answer if a
later answer needs it as an introduction, and has no room for it.

If you enter a question's number again without one of its handwriting's topics, you get `ERR used`.
Only the topics are compared, so **the handwriting is kept even under a new prompt.** To use a number
for a different question on the same topics, `ERASE` or `DROP` it first.

A question that's entered again **keeps its pins too,** whatever its new topics are. `DROP` removes
them. `RETIRE` gets `ERR used` while an unreleased application pins the passage, but a bar outlasts
its passage, and holds for a later one of that name.

If your open application is discarded, commands about it get `ERR missing`. Once another takes its
name, they get `ERR changed` and change nothing, until you choose an application again. `KEEP` and
`REPLACE` still save their fact, and end the review.

If a line is refused, and its first letters spell `NEW`, `COPY` or `OPEN` in any mix of capitals and
small letters, no application is left open and any review ends. That goes for `new pine`, and for
stray prose such as `New families come`. In capitals, it holds whatever letters follow, as in
`COPYoak pine` or `NEWS`. **Any other mistake, such as `NWE pine` or `newpine`, leaves the application
open,** and questions that you paste after it replace that application's own.

[NOTES.md](NOTES.md) has the finer rules and the quotas.

## How sure is it?

**Proved:**
- A draft has an answer for each question, though it may be empty. Its passages have the library's
  text, topics and introductions, and an answer is just those passages and then all of its
  handwriting.
- Every `{fact}` in a draft reads as the same value, which is the library's, and a release keeps that
  value. A figure that's typed without braces isn't tracked, and nor are braces that an earlier build
  let into a fact's value.
- An answer's uncovered topics are exactly the required ones that neither its passages nor its
  handwriting are tagged with. Its unplaced pins are exactly the passages that are pinned to it and
  aren't in it. Wherever a draft or a release is shown, its `ANSWER`, `UNPLACED` and `UNCOVERED`
  lines give just its text, those pins and those topics.
- A draft that's marked as cut short has its `NOTE` in the reply to `DRAFT`, and when a review asks
  about a pin or whether to release. Marking it is only tested.
- Every released answer fits its limit with the facts filled in, even if tabs, no-break spaces and
  the rest of Unicode's white space also end words.
- Only `RELEASE` makes a release, and only from a draft that a review showed to that writer. The
  release has that draft's questions, text, facts and uncovered topics. It's stored only in the
  application that the draft was made from, and no command can copy it to another.
- That draft is accepted exactly when every answer fits, every pin is placed, no fact in it is out
  of date, its application still exists and isn't released yet, and its questions, pins, bars,
  passages and facts are still the saved ones.
- An edit, a draft or a release is of the very application that's open, and is refused if another
  has taken its name. Only `NEW`, `COPY` and `OPEN` open one.
- No command changes a released application, except to discard it.
- A copy begins with exactly its original's questions, handwriting, pins and bars, and no release.
  It's accepted exactly when the original exists, the name is free, there are fewer than 5,000
  applications, the facts that it mentions and the passages and versions that it pins still exist,
  and each question has all the topics of its handwriting.
- Each change that's saved alters at most one application. The change that makes a copy alters only
  the copy, and no fact or passage. A copy and its original are still drafted from the same library.
- `WRITE` removes just the question's texts whose topics are all among its own, `ERASE` just what it
  names, and `DROP` just that question's. No other edit of an application loses any handwriting.
- `PIN`, `BAR` and `FREE` change just that passage's pin or bar, and `DROP` removes just that
  question's pins. No other edit of an application changes any.
- No two of a question's texts share a topic, and no edit of its questions leaves a text with a topic
  that its question lacks, unless an earlier build left it so.
- Every command keeps the saved data fit for drafting. Each fact that a passage or an unreleased
  application mentions exists, and so does each introduction. So do the question, passage and
  version of each pin in an unreleased application. Passages need one another in no circle, and
  questions are in order with no number twice.
- The dialogue begins only after a token has been accepted, and a connection can't reach the saved
  data before that.

**Where the proofs stop:**
- Copies and edits are proved one change at a time. That a command saves just its own change, to the
  right application, is only tested. So these rules rest partly on tests: `COPY` leaves an unreleased
  original alone, editing either one never changes the other, and only `DISCARD` removes or replaces
  a whole unreleased application.
- That `NEW`, `COPY` and `OPEN` open the application that they name is only tested. So is that
  `QUESTIONS`, `TEXT` and `SPARE` show nothing but what they looked up in the open one.
- A copy or a release that's accepted can still fail to be saved, as a release over 64 MiB does.
- The proofs begin with a parsed command and a date, and end with the reply's text. They take Stet's
  store and its token check on trust.
- They don't say that drafting always finishes. A panic would close the connection and show nothing.
- That saved data is fit for drafting is proved from an empty store onward. Its facts, introductions,
  circles and pinned passages aren't checked again when it's loaded.

**Checked at run time:**
- On every draft, that no passage appears twice, or without its introductions before it. The check
  is proved right, and the search that chooses the passages is only tested.
- On every draft, that no passage is barred, pinned to another answer or pinned in its other
  version. From that check, it's proved that a release has every pinned passage in its own answer
  and any fixed version, and no barred one, and that an unplaced passage appears nowhere in a draft.
- On every command, that tidying has left no white space but plain spaces. That's what stops a
  question's prompt from beginning a line of its own in a reply.

**Only tested:**
- That a draft with no `NOTE` places as many pins as possible, and then covers as many topics. One
  with a `NOTE` misses no unused passage that would fit, and places every pin if all fit at their
  briefest, but moving passages between answers might do better.
- That a draft drops needless passages, uses long versions where they fit and follows the order of
  the topics, and that an introduction on a handwritten topic goes with what needs it if it fits
  there. A slow model checks all of this on random libraries, with facts, handwriting, pins and bars,
  and tries every choice on the small ones.
- The reason that an `UNPLACED` line gives, and all that `SPARE` says.
- Parsing commands, what else commands save and refuse, which refusal comes first, reading the date,
  the order of a question's texts and of the review, a reply's other lines, and sending the right
  reply. Beside fixed examples, a plain model predicts the replies to two writers' random commands.
- That a garbled `NEW`, `COPY` or `OPEN` leaves no application open, and that no command puts a brace
  in an answer.
- That pasting back a draft, a review or a release changes no fact.
- That a refusal tells a stranger nothing about the tokens. How long it takes isn't tested.
- Opening an earlier build's data.
- Writers who act at once, crashes and a failing disk.
- The quotas, on the built server. A review and release at the largest size take a few seconds. The
  most handwriting is tried by [slow/most_handwriting.py](slow/most_handwriting.py), which is run by
  hand.
