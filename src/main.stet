// grants --listen HOST:PORT
//
// A drafting dialogue that fits approved passages to a funder's questions. Its data is in the
// folder that DATA names, or else in ./data. TOKENS lists the writers, as name:token pairs.
import cli
import net
import system
import tasks
import server/config
import server/listener
import server/saved_state
import ./applications { Application }
import ./dialogue { Dialogue }
import ./releases { Release }
import ./state { database, State }
import ./talk

// There's one way to make a release, so the claims along it cover any command that's added.
// `State.rules` stops one from copying a release that's already saved.
claim never uses Release.new except [State.release]
claim never uses State.release except [Dialogue.run]

// The same goes for the four ways to lose handwriting.
claim never uses Application.write except [Dialogue.run]
claim never uses Application.erase except [Dialogue.run]
claim never uses Application.remove_question except [Dialogue.run]
claim never uses State.discard_application except [Dialogue.run]

// And for the two other ways to change a pin or a bar.
claim never uses Application.choose except [Dialogue.run]
claim never uses Application.free except [Dialogue.run]

// And for copying or editing an application.
claim never uses State.copy_application except [Dialogue.run]
claim never uses State.edit_application except [Dialogue.run]

data Options is cli.Cli {
  listen: net.Address,  // where writers connect
}

fn main() {
  system.private_file_modes()  // so that this machine's other users can't read what it saves
  options = cli.read<Options>("grants")
  tokens = config.tokens_from_env("TOKENS")
  with saved_state.Store = database.open() {
    database.upkeep().run(() => serve(options.listen, tokens))
  }
}

fn serve(address: net.Address, tokens: config.Tokens) {
  has_listened = listener.serve(
    address.host,
    address.port,
    talk.options,
    port => Console.line("listening on {address.line_with_port(port)}"),
    connection => talk.handle_connection(edit connection, tokens),
    talk.send_goodbye,
  )
  if not has_listened { tasks.quit(1) }
}
