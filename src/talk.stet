// Handles one connection: it reads each line, and sends the reply.
import net
import server/listener
import ./protocol
import ./refusal { Refusal }
import ./soak_table { SoakTable }

const max_line_size = 1_024

pub const options: listener.Options = listener.Options { idle_timeout: 1h, shutdown_timeout: 4s }

pub fn handle_connection(edit connection: listener.Connection, soaks: SoakTable) {
  loop {
    connection.mark_idle()  // A shutdown doesn't wait for a connection that is between requests.
    line = connection.read_line(max_line_size)
    reply = respond(line, soaks) catch reason {
      // The client may be speaking another protocol, so its later lines mustn't run as commands.
      if reason is :unknown { return connection.send("{error_line(reason)}\n") }
      error_line(reason)
    }

    connection.send("{reply}\n")
  }
}

fn error_line(reason: Refusal) -> Text { "ERR {reason.name} {reason.message}" }

fn respond(line: [u8], soaks: SoakTable) -> Text {
  match protocol.parse(line) {
    :soak(thickness) => {
      soak = soaks.soak_for(thickness) else fail Refusal.too_thick
      "OK soak={soak.seconds()}"
    }
  }
}

pub fn send_goodbye(socket: net.Conn, reason: listener.EndReason) {
  match reason {
    :full => _ = Net.write(socket, "ERR busy the server has too many connections\n")
    :too_long => _ = Net.write(socket, "ERR too_long a line has at most {max_line_size} bytes\n")
    :draining | :idle | :stopped(_) | :closed | :aborted => {}
  }
}
