// STEWARDS=NAME:TOKEN,… [DATA=FOLDER] annealer --listen HOST:PORT --soak-table FILE [--test-clock]
//
// Coordinates the people who load a shared annealing oven. README.md has the protocol.
import cli
import io
import net
import system
import tasks
import server/config
import server/listener
import server/saved_state
import ./change { Change }
import ./commands { Studio }
import ./oven { Oven }
import ./secrecy  // It has only proofs.
import ./soak_table { SoakTable }
import ./state { State, database }
import ./stewards
import ./talk
import ./timekeeper

// **Only a request changes the oven,** apart from the passing of time and its countdown.
claim never uses saved_state.Database.change except [state.save_and_read, state.resume_clock]
claim never uses state.save_and_read except [commands.run, timekeeper.run]
claim never uses commands.run except [talk.handle_connection]

// Nothing goes around the claims of Change.apply.
claim never uses Oven.open except [Change.apply]
claim never uses Oven.add_piece except [Change.apply]
claim never uses Oven.refuse_mistyped_piece except [Change.apply]
claim never uses Oven.clear_refusals except [Change.apply]
claim never uses Oven.close except [Change.apply]
claim never uses Oven.take_over except [Change.apply]
claim never uses Oven.correct except [Change.apply]
claim never uses Oven.start_countdown except [Change.apply]
claim never uses Oven.start_next_cycle except [Change.apply]

data Options is cli.Cli {
  listen: net.Address,   // where clients connect
  soak_table: cli.File,  // the studio's table, with millimeters and minutes on each line
  test_clock: Bool,      // stop time, except when a client sends ADVANCE
}

fn load_soak_table(file: cli.File) -> SoakTable {
  contents = io.read(file.path()) catch e {
    fail config.exit_error(2, "can't read the soak table: {e}")
  }

  soak_table.parse(contents.utf8_lossy()) catch e {
    fail config.exit_error(2, "can't use the soak table: {e}")
  }
}

fn serve(address: net.Address, studio: Studio) {
  has_listened = listener.serve(
    address.host,
    address.port,
    talk.options,
    port => Console.line("listening on {address.line_with_port(port)}"),
    connection => talk.handle_connection(edit connection, studio),
    talk.send_goodbye,
    background: () => timekeeper.run(studio.clock),
  )
  if not has_listened { tasks.quit(1) }
}

// The exit code is 2 for a bad setting, 3 if the data is in use, 4 if it's damaged, and 1 for any
// other failure.
fn main() {
  // **It opens its data, and listens, only with tokens that have been checked.**
  claim before saved_state.Database<State>.open(_) { stewards.load returned _ }
  claim before serve(_, studio) {
    any stewards.load returned checked { identical(studio.stewards, checked) }
  }

  system.private_file_modes()  // so that this machine's other users can't read what it saves
  options = cli.read<Options>("annealer")
  soaks = load_soak_table(options.soak_table)
  tokens = stewards.load()
  with saved_state.Store = database.open() {
    clock = state.resume_clock(if options.test_clock { :manual } else { :real })
      else fail config.exit_error(2, "a data folder is used always with --test-clock, or never")
    studio = Studio { soaks, clock, stewards: tokens }
    database.upkeep().run(() => serve(options.listen, studio))
  }
}
