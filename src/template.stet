// Text with named facts in it, as in "We served {families} families."
import server/store
import ./facts { Facts }
import ./names { Name }
import ./prose
import ./refusal { Refusal }

// This bounds how much a template can grow as it's filled in. With the other quotas, it keeps the
// largest draft near 80 MB.
const max_mentions = 50

pub type Piece = literal(Text) | fact(Name)

pub type Template { pub readonly pieces: List<Piece> }
  claim every piece in @pieces {
    if piece is :literal(text) { prose.has_only_plain_spaces(text) }
  }

pub Template is store.Row

pub fn parse(text: Str) -> Template {
  var pieces = List<Piece>(), rest = text
  for _ in 0..=max_mentions {
    (literal, after_open) = rest.cut('{')
    if literal.has('}') { fail unmatched_brace() }
    if not literal.is_empty() { pieces.push(:literal(prose.parse(literal))) }

    (name, after_close) = (after_open else return Template { pieces }).cut('}')
    rest = after_close else fail unmatched_brace()
    pieces.push(:fact(names.parse(name)))
  }

  fail Refusal(:bad, "one text can mention facts at most {max_mentions} times")
}

fn unmatched_brace() -> Refusal { Refusal(:bad, "braces go in pairs, around a fact's name") }

// Puts templates one after another, with a space between them.
pub fn join(templates: [Template]) -> Template {
  claim if templates.is_empty() {
    result.pieces.is_empty()
  } else {
    [Piece.literal(" ")] + result.pieces
      == templates.flat_map(each => [Piece.literal(" ")] + each.pieces)
  }

  var pieces = List<Piece>()
  for at, template in templates {
    if at > 0 { pieces.push(:literal(" ")) }
    pieces.extend(template.pieces)
  }

  Template { pieces }
}

// Returns the text as it was written.
pub fn Template.source(self) -> Text {
  texts = @pieces.map(piece => match piece {
    :literal(text) => text
    :fact(name) => "\{{name}}"
  })

  texts.join("")
}

pub fn Template.mentions(self, name: Name) -> Bool { @pieces.has(:fact(name)) }

pub fn Template.fact_names(self) -> List<Name> {
  @pieces.filter_map(piece => if piece is :fact(name) { name } else { none })
}

spec fn Template.has_its_facts(self, facts: Facts) -> Bool {
  every piece in @pieces {
    if piece is :fact(name) { facts.has(name) }
  }
}

spec fn Piece.reading(self, facts: Facts) -> [u8] {
  match self {
    :literal(text) => text.bytes
    :fact(name) => if facts.get(name) is some(fact) { fact.value.bytes } else { [] }
  }
}

// `text` is this template, with the value from `facts` in place of each mention.
pub spec fn Template.reads_as(self, text: Str, facts: Facts) -> Bool {
  @has_its_facts(facts) and text.bytes == @pieces.flat_map(piece => piece.reading(facts))
}

pub fn Template.fill(self, facts: Facts) -> Text? {
  claim if result is some(text) { @reads_as(text, facts) } else { not @has_its_facts(facts) }
  claim if result is some(text) { prose.is_plainly_spaced(text) }

  var filled = ""
  for piece in @pieces {
    match piece {
      :literal(text) => filled.add(text)
      :fact(name) => filled.add((try facts.get(name)).value)
    }
  }

  filled
}
