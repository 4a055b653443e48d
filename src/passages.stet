// Approved passages.
import ./facts { Facts }
import ./names { Name }
import ./prose
import ./template { Template }

pub type Length = long | short

// Each version has its own topics, since a short one may leave a topic out.
pub data Version { topics: List<Name>, template: Template }

pub fn Version.words(self, facts: Facts) -> Size {
  prose.count_words(@template.fill(facts) else panic("a fact in use can't be removed"))
}

pub data Passage {
  long: Version? = none,
  short: Version? = none,
  introductions: List<Name> = [],  // the passages that have to come before it, in either version
}

pub fn Passage.version(self, length: Length) -> read Version? {
  match length {
    :long => @long
    :short => @short
  }
}

pub fn Passage.set_version(edit self, length: Length, take version: Version) {
  match length {
    :long => @long = version
    :short => @short = version
  }
}

pub fn Passage.mentions(self, fact: Name) -> Bool {
  Length.all.any(length => @version(length) is some(version) and version.template.mentions(fact))
}

// One version of a passage, as it was when it was chosen for an answer.
pub data Pick { name: Name, length: Length, version: Version, introductions: List<Name> }

// The pick has this passage's introductions, and the text and topics of the version that it names.
// This reads the fields, so that it shares no mistake with `version` or `pick`.
pub spec fn Pick.is_from(self, passage: Passage) -> Bool {
  named = match @length {
    :long => passage.long
    :short => passage.short
  }

  named == @version and passage.introductions == @introductions
}

pub fn Passage.pick(self, name: Name, length: Length) -> Pick? {
  claim if result is some(pick) {
    pick.name == name and pick.length == length and pick.is_from(self)
  }

  Pick { name, length, version: try @version(length), introductions: @introductions }
}
