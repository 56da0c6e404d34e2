// annealer --listen HOST:PORT --soak-table FILE
//
// Coordinates the people who load a shared annealing oven. README.md has the protocol.
import cli
import io
import net
import system
import tasks
import server/config
import server/listener
import ./soak_table { SoakTable }
import ./talk

data Options is cli.Cli {
  listen: net.Address,   // where clients connect
  soak_table: cli.File,  // the studio's table, with millimeters and minutes on each line
}

fn load_soak_table(file: cli.File) -> SoakTable {
  contents = io.read(file.path()) catch e {
    fail config.exit_error(2, "can't read the soak table: {e}")
  }

  soak_table.parse(contents.utf8_lossy()) catch e {
    fail config.exit_error(2, "can't use the soak table: {e}")
  }
}

// The exit code is 2 for a bad setting, and 1 for any other failure.
fn main() {
  system.private_file_modes()  // so that this machine's other users can't read what it saves
  options = cli.read<Options>("annealer")
  soaks = load_soak_table(options.soak_table)
  has_listened = listener.serve(
    options.listen.host,
    options.listen.port,
    talk.options,
    port => Console.line("listening on {options.listen.line_with_port(port)}"),
    connection => talk.handle_connection(edit connection, soaks),
    talk.send_goodbye,
  )
  if not has_listened { tasks.quit(1) }
}
