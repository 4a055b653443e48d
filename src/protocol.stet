// Parses a line into a request. README.md describes the commands.
import time { Date }
import ./applications { Edit }
import ./facts { Fact }
import ./names { Name }
import ./passages { Length, Version }
import ./prose
import ./questions { Number, Question }
import ./refusal { Refusal }
import ./template

pub const max_line_size = 16_384

pub table Verb | arguments: Str               | purpose: Str {
  fact         | "name good-through value"    | "saves a fact"
  facts        | ""                           | "lists the facts"
  forget       | "fact"                       | "removes a fact that nothing mentions"
  long         | "passage topics text"        | `saves a long version, with facts as {name}`
  short        | "passage topics text"        | "saves a short version"
  needs        | "passage [introductions]"    | "sets the passages that have to come before it"
  passages     | ""                           | "lists the passages"
  passage      | "name"                       | "shows one"
  retire       | "passage"                    | "removes one"
  new          | "application"                | "starts an application, and opens it"
  copy         | "original name"              | "starts one from an earlier one, and opens it"
  open         | "application"                | "opens one, for the commands from QUESTION on"
  applications | ""                           | "lists the applications"
  discard      | "application"                | "removes one"
  question     | "number limit topics prompt" | "saves a funder's question"
  questions    | ""                           | "lists the questions"
  drop         | "number"                     | "removes one"
  draft        | ""                           | "chooses passages, and shows the answers"
  write        | "number topics text"         | "uses your own text for those topics"
  erase        | "number [topic]"             | "removes your text on that topic, or all of it"
  pin          | "number passage[/version]"   | "puts a passage in that answer, long or short"
  bar          | "passage"                    | "keeps a passage out of every answer"
  free         | "passage"                    | "removes its pin or bar"
  spare        | "number"                     | "shows what else that answer could use"
  review       | ""                           | "asks about stale facts, and then to release"
  keep         | "good-through"               | "confirms the fact that the review asked about"
  replace      | "good-through value"         | "gives that fact a new value"
  release      | ""                           | "releases the text that the review showed"
  text         | ""                           | "shows the released text again"
  help         | ""                           | "lists the commands"
  quit         | ""                           | "ends the dialogue"
}

pub fn Verb.usage(self) -> Text { "{@name.upper_ascii()} {@arguments}".trim_end() }

pub type Request = library(LibraryRequest) | application(ApplicationRequest) | help | quit

pub type LibraryRequest =
  | set_fact(name: Name, fact: Fact)
  | list_facts
  | remove_fact(name: Name)
  | set_version(name: Name, length: Length, version: Version)
  | set_introductions(name: Name, introductions: List<Name>)
  | list_passages
  | show_passage(name: Name)
  | remove_passage(name: Name)

pub type ApplicationRequest =
  | start(name: Name)
  | start_copy(original: Name, name: Name)
  | open(name: Name)
  | list
  | discard(name: Name)
  | make_edit(Edit)
  | list_questions
  | draft
  | spare(number: Number)
  | review
  | renew(good_through: Date, new_value: facts.Value?)
  | release
  | show_release

const letters = ascii_set_where(byte => byte.is_letter())

// Returns true if the line's first letters spell NEW, COPY or OPEN, even if it can't be parsed.
// Unless they're capitals, no other letter may follow, since that's likely to be prose.
pub fn leaves_application(line: [u8]) -> Bool {
  start = line.find_in(letters) else return false
  word = line[start..line.skip(start, letters)]
  ["NEW", "COPY", "OPEN"].any(verb => word.starts_with(verb) or word.equals_no_case_ascii(verb))
}

pub fn parse(line: [u8]) -> Request {
  if line.size > max_line_size {
    fail Refusal(:bad, "a line is at most {max_line_size} bytes")
  }

  text = prose.tidy(line)
  (first, rest) = text.cut(' ')

  // Only capitals count, so that a pasted line of prose isn't taken for a command.
  verb = Verb.all.first_where(each => each.name.upper_ascii() == first)
    else fail Refusal(:unknown, "commands are in capitals, and HELP lists them")

  var arguments = Arguments { verb, rest }
  request = arguments.request()
  if arguments.rest is not none { fail Refusal(:usage, verb.usage()) }
  request
}

// The part of a line that hasn't been parsed yet.
type Arguments { verb: Verb, rest: Str? }

fn Arguments.request(edit self) -> Request {
  match @verb {
    :fact => :library(:set_fact(@name(), @fact()))
    :facts => :library(:list_facts)
    :forget => :library(:remove_fact(@name()))
    :long => :library(:set_version(@name(), :long, @version()))
    :short => :library(:set_version(@name(), :short, @version()))
    :needs => :library(:set_introductions(@name(), if @rest is none { [] } else { @names() }))
    :passages => :library(:list_passages)
    :passage => :library(:show_passage(@name()))
    :retire => :library(:remove_passage(@name()))
    :new => :application(:start(names.parse(@rest_of_line())))
    :copy => :application(:start_copy(@name(), @name()))
    :open => :application(:open(names.parse(@rest_of_line())))
    :applications => :application(:list)
    :discard => :application(:discard(@name()))
    :question => editing(:set_question(@question()))
    :questions => :application(:list_questions)
    :drop => editing(:remove_question(@number()))
    :draft => :application(:draft)
    :write => editing(:write(@number(), @version()))
    :erase => editing(:erase(@number(), if @rest is none { none } else { @name() }))
    :pin => editing(@pin())
    :bar => editing(:choose(@name(), :bar))
    :free => editing(:free(@name()))
    :spare => :application(:spare(@number()))
    :review => :application(:review)
    :keep => :application(:renew(@date(), none))
    :replace => :application(:renew(@date(), facts.parse_value(@rest_of_line())))
    :release => :application(:release)
    :text => :application(:show_release)
    :help => :help
    :quit => :quit
  }
}

fn editing(requested: Edit) -> Request { :application(:make_edit(requested)) }

fn Arguments.word(edit self) -> Text {
  (word, rest) = (@rest else fail Refusal(:usage, @verb.usage())).cut(' ')
  @rest = rest
  word
}

fn Arguments.rest_of_line(edit self) -> Text {
  @rest.take() else fail Refusal(:usage, @verb.usage())
}

fn Arguments.name(edit self) -> Name { names.parse(@word()) }

fn Arguments.names(edit self) -> List<Name> { names.parse_list(@word()) }

fn Arguments.date(edit self) -> Date {
  Date.parse(@word()) else fail Refusal(:bad, "a date is written like 2027-06-30")
}

fn Arguments.fact(edit self) -> Fact {
  good_through = @date()
  Fact(facts.parse_value(@rest_of_line()), good_through)
}

fn Arguments.version(edit self) -> Version {
  topics = @names()
  Version { topics, template: template.parse(@rest_of_line()) }
}

fn Arguments.number(edit self) -> Number { @positive("a question's number", questions.max_number) }

fn Arguments.question(edit self) -> Question {
  number = @number()
  limit = @positive("a word limit", questions.max_word_limit)
  topics = @names()
  Question { number, limit, topics, prompt: @rest_of_line() }
}

fn Arguments.pin(edit self) -> Edit {
  number = @number()
  word = @word()
  (name, version) = word.cut('/')
  passage = names.parse(name)
  length = Length.from_name(version else return :choose(passage, :pin(number, none)))
    else fail Refusal(:bad, "a version is long or short")
  :choose(passage, :pin(number, length))
}

fn Arguments.positive(edit self, what: Str, highest: Int) -> Int {
  claim if succeeds { 1 <= result <= highest }

  if @word().parse_digits(10) is some(number) and 1 <= number <= highest { return number }
  fail Refusal(:bad, "{what} is from 1 to {highest}")
}
