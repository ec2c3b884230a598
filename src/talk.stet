// Handles one connection: it reads each request, and sends the reply.
import error
import net
import server/listener
import server/rate
import ./protocol { Request }
import ./readers
import ./refusal { Refusal }

const max_line_size = 8_192  // enough for the longest path, and the rest of its request

// A reader is kept for good, so one address may only add so many.
const new_readers = rate.Rate { name: "new readers", n: 100, per: 1h }

pub const options: listener.Options = listener.Options {
  request_read_timeout: 30s,
  shutdown_timeout: 4s,
}

pub fn handle_connection(edit connection: listener.Connection) {
  loop {
    connection.mark_idle()  // A shutdown doesn't wait for a connection that is between requests.
    line = connection.read_line(max_line_size)
    reply = respond(protocol.parse(line), connection.source()) catch e {
      match e {
        // The client may be speaking another protocol, so its later lines mustn't run as commands.
        Refusal(:unknown) => return connection.send("ERR unknown\n")
        Refusal(reason) => concat(["ERR {reason.name}\n"])
        error.Error(failure) => {
          Log.line("can't use the saved data: {failure}")
          concat(["ERR down\n"])
        }
      }
    }

    connection.send(reply)
  }
}

fn respond(request: Request, caller: u64) -> List<u8> {
  match request {
    :new(device) => {
      if not rate.spend(new_readers, "{caller}", 1) { fail Refusal.busy }
      concat(["OK {readers.register(device)}\n"])
    }
  }
}

pub fn send_goodbye(socket: net.Conn, reason: listener.EndReason) {
  match reason {
    :full => _ = Net.write(socket, "ERR busy\n")
    :too_long => _ = Net.write(socket, "ERR unknown\n")
    :draining | :idle | :stopped(_) | :closed | :aborted => {}
  }
}
