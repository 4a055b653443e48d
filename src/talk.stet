// Handles one connection. A change gets its reply only once it's on disk.
import error
import net
import server/listener
import ./library_commands
import ./protocol
import ./refusal { Refusal }
import ./reply { Reply }
import ./show

const max_line_size = 16_384

pub const options: listener.Options = listener.Options {
  request_read_timeout: 60s,
  shutdown_timeout: 4s,
  files_per_connection: 0,
}

pub fn handle_connection(edit connection: listener.Connection) {
  loop {
    connection.mark_idle()  // A shutdown doesn't wait for a connection that is between requests.
    line = connection.read_line(max_line_size) catch :too_long {
      connection.skip_line()
      refusal = Refusal(:bad, "a line is at most {max_line_size} bytes")
      connection.send(reply.refused(refusal).encode())
      continue
    }

    response = respond(line) else return connection.send(reply.ok("goodbye").encode())
    connection.send(response.encode())
  }
}

// Returns none if the writer is leaving.
fn respond(line: [u8]) -> Reply? {
  {
    match protocol.parse(line) {
      :library(request) => library_commands.run(request)
      :help => reply.ok("help", show.help())
      :quit => return none
    }
  } catch e {
    match e {
      Refusal(refusal) => reply.refused(refusal)
      error.Error(failure) => {
        Log.line("can't save a change: {failure}")
        outcome = if failure.had_no_effect() { "wasn't saved" } else { "may not have been saved" }
        reply.refused(Refusal(:down, "the change {outcome}; try again later"))
      }
    }
  }
}

pub fn send_goodbye(socket: net.Conn, reason: listener.EndReason) {
  match reason {
    :full => _ = Net.write(socket, reply.refused(Refusal(:down, "the server is full")).encode())
    :draining | :idle | :too_long | :stopped(_) | :closed | :aborted => {}
  }
}
