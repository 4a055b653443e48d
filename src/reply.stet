// A reply is any number of lines that each begin with a keyword, and then a last line that begins
// with OK, ASK or ERR. No line begins with a writer's own text, so a client can always find the
// end.
import ./refusal { Refusal }

pub type Reply { pub readonly lines: List<Text>, last: Text }

pub fn ok(summary: Str, take lines: List<Text> = []) -> Reply {
  Reply { lines, last: "OK {summary}" }
}

pub fn ask(question: Str, take lines: List<Text>) -> Reply {
  Reply { lines, last: "ASK {question}" }
}

pub fn refused(refusal: Refusal) -> Reply {
  Reply { lines: [], last: "ERR {refusal.reason.name} {refusal.advice}" }
}

pub fn Reply.encode(self) -> Text {
  claim result.bytes == @lines.flat_map(line => line.bytes + "\n") + @last.bytes + "\n"

  var text = ""
  for line in @lines { text.add("{line}\n") }
  text + "{@last}\n"
}
