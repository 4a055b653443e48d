// Handles one connection. A change gets its reply only once it's on disk.
import error
import net
import server/auth_throttle
import server/config
import server/listener
import server/saved_state
import ./dialogue { Dialogue }
import ./library_commands
import ./protocol
import ./refusal { Refusal }
import ./reply { Reply }
import ./show

const max_hello_size = 512

// A writer who has signed in may stop for a long while, to write or to look a fact up.
const writer_idle_timeout = 2h

pub const options: listener.Options = listener.Options {
  request_read_timeout: 60s,
  shutdown_timeout: 4s,
  files_per_connection: 0,
  memory_per_connection: 256 << 10,  // A review holds on to its draft.
}

pub fn handle_connection(edit connection: listener.Connection, tokens: config.Tokens) {
  // No command is run for a client that hasn't shown a valid token.
  claim before converse(_) { auth_throttle.verify_token_text returned :valid(_) }

  // Nothing else reaches the saved data, so what a stranger is told can't depend on it.
  claim never uses saved_state.Store except [converse]

  connection.mark_idle()
  hello = connection.read_line(max_hello_size).utf8_lossy()
  ["HELLO", token] = hello.words().list()
    else return refuse(edit connection, Refusal(:denied, "begin with HELLO token"))

  match auth_throttle.verify_token_text(connection.socket, token, tokens) {
    :invalid => refuse(edit connection, Refusal(:denied, "that token isn't known"))
    :try_later => refuse(edit connection, Refusal(:denied, "too many tries; try again later"))
    :valid(writer) => {
      connection.idle_timeout = writer_idle_timeout
      connection.send(reply.ok("hello {writer}; HELP lists the commands").encode())
      converse(edit connection)
    }
  }
}

fn refuse(edit connection: listener.Connection, refusal: Refusal) {
  connection.send(reply.refused(refusal).encode())
}

fn converse(edit connection: listener.Connection) {
  var dialogue = Dialogue()
  loop {
    connection.mark_idle()  // A shutdown doesn't wait for a connection that is between requests.
    line = read_line(edit connection)
    response =
      respond(edit dialogue, line) else return connection.send(reply.ok("goodbye").encode())
    connection.send(response.encode())
  }
}

// Of a line that's too long, this returns just enough for the parser to refuse it.
fn read_line(edit connection: listener.Connection) -> List<u8> {
  connection.read_line(protocol.max_line_size) catch :too_long {
    start = copy connection.buffered().first_items(protocol.max_line_size + 1)
    connection.skip_line()
    start
  }
}

// Returns none if the writer is leaving.
fn respond(edit dialogue: Dialogue, line: [u8]) -> Reply? {
  // The old application is closed even if the line is then refused. Otherwise the questions that
  // were pasted after a mistaken NEW, COPY or OPEN would overwrite its own.
  if protocol.leaves_application(line) { dialogue = Dialogue() }

  {
    match protocol.parse(line) {
      :library(request) => library_commands.run(request)
      :application(request) => dialogue.run(request)
      :help => reply.ok("help", show.help())
      :quit => return none
    }
  } catch e {
    match e {
      Refusal(refusal) => reply.refused(refusal)
      // A release is saved in its application's row, and no setting allows a larger row.
      error.Error { status: 413, .. } =>
        reply.refused(Refusal(:full, "an application and its release have to fit in 64 MiB"))
      error.Error(failure) => {
        Log.line("can't save a change: {failure}")
        outcome = if failure.had_no_effect() { "wasn't saved" } else { "may not have been saved" }
        reply.refused(Refusal(:down, "the change {outcome}; try again later"))
      }
    }
  }
}

pub fn send_goodbye(socket: net.Conn, reason: listener.EndReason) {
  match reason {
    :full => _ = Net.write(socket, reply.refused(Refusal(:down, "the server is full")).encode())
    :draining | :idle | :too_long | :stopped(_) | :closed | :aborted => {}
  }
}
