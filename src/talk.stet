// Handles one connection: it reads each line, and sends the reply.
//
// A connection holds no session, since each command carries its key. So its end changes nothing.
import error
import net
import server/listener
import ./commands { Studio }
import ./protocol
import ./refusal { Refusal }

const max_line_size = 1_024

pub const options: listener.Options = listener.Options { idle_timeout: 1h, shutdown_timeout: 4s }

pub fn handle_connection(edit connection: listener.Connection, studio: Studio) {
  // **It runs each whole line that the client sent, once,** and none after an error.
  claim before commands.run(request, its_studio, _) {
    last protocol.parse returned parsed and parsed == request and identical(its_studio, studio)
  }

  claim before protocol.parse(line) {
    last listener.Connection.read_line returned read and read == line
  }

  claim before commands.run(_, _, _) { commands.run never failed and protocol.parse never failed }
  claim before commands.run(_, _, _) {
    commands.run.calls.size + 1 == listener.Connection.read_line.calls.size
  }

  // **It sends only an error, or the reply to the request that it has just carried out.**
  claim before listener.Connection.send(_, sent) {
    sent.starts_with("ERR ") or (last commands.run returned reply and sent == "{reply}\n".bytes)
  }

  loop {
    connection.mark_idle()  // A shutdown doesn't wait for a connection that is between requests.
    line = connection.read_line(max_line_size)

    // Any error ends the connection, so the lines that were sent behind it don't run. A CLOSE
    // behind a PIECE that wasn't recorded would let the oven cool before that piece had soaked.
    reply = commands.run(protocol.parse(line), studio, connection.socket) catch e {
      match e {
        Refusal(reason) => connection.send("ERR {reason.word()} {reason.message}\n")
        error.Error(failure) => {
          Log.line("can't save a change: {failure}")
          connection.send("ERR down that may not have been saved, so check the status\n")
        }
      }

      return
    }

    connection.send("{reply}\n")
  }
}

pub fn send_goodbye(socket: net.Conn, reason: listener.EndReason) {
  match reason {
    :full => _ = Net.write(socket, "ERR busy the server has too many connections\n")
    :too_long => _ = Net.write(socket, "ERR too_long a line has at most {max_line_size} bytes\n")
    :draining | :idle | :stopped(_) | :closed | :aborted => {}
  }
}
