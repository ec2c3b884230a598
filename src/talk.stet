// Handles one connection: it reads each request, and sends the reply.
import codec
import cores
import error
import io
import net
import sha256
import system
import server/listener
import server/rate
import ./download { Download }
import ./pick { Pick }
import ./protocol { Offset, Request }
import ./quota { Quotas }
import ./readers
import ./refusal { Refusal }
import ./visit

const max_line_size = 8_192   // enough for the longest path, and the rest of its request
const max_pick_size = 32_768  // enough for two of those, with every byte escaped
const max_piece_size = 65_536

const plain_in_a_path = ascii_set_where(c => c.is_letter() or c.is_digit() or "-._~/".has(c))

// A reader is kept for good, so one address may only add so many.
const new_readers = rate.Rate { name: "new readers", n: 100, per: 1h }

pub const options: listener.Options = listener.Options {
  memory_per_connection: 16 << 20,  // enough for the download of twenty years of daily strips
  request_read_timeout: 30s,
  shutdown_timeout: 4s,
}

type Session {
  caller: u64,
  download: Download? = none,
  share: quota.Share? = none,
  pick: Frozen<Pick>? = none,
}

pub fn handle_connection(edit connection: listener.Connection, root: Path) {
  var session = Session { caller: connection.source() }
  loop {
    connection.mark_idle()  // A shutdown doesn't wait for a connection that is between requests.
    line = next_line(edit connection)
    reply = session.respond(root, protocol.parse(line)) catch e {
      match e {
        // The client may be speaking another protocol, so its later lines mustn't run as commands.
        Refusal(:unknown) => return connection.send("ERR unknown\n")
        Refusal(reason) => concat(["ERR {reason.name}\n"])
        io.Error(failure) => {
          Log.line("can't read the collection: {failure}")
          concat(["ERR down\n"])
        }
        error.Error(failure) => {
          Log.line("can't use the saved data: {failure}")
          concat(["ERR down\n"])
        }
      }
    }

    connection.send(reply)
  }
}

fn next_line(edit connection: listener.Connection) -> List<u8> {
  connection.read_line(max_line_size) catch :too_long {
    if not connection.buffered().starts_with("PICK ") { fail listener.EndReason.too_long }
    connection.read_line(max_pick_size)
  }
}

fn Session.respond(edit self, root: Path, request: Request) -> List<u8> {
  // **OPEN** leaves the connection with that token's download, or with none.
  claim if request is :open(token) and @download is some(opened) {
    any visit.open(_, given) returned planned { given == token and identical(planned, opened) }
  }

  claim if request is :open(_) { @pick is none }

  // **PICK** only narrows the listing, so no file's path or bytes depend on it. If it fails, the
  // listing stays as it was.
  claim if request is :pick(_) { identical(@download, old @download) }
  claim if succeeds and request is :pick(asked) {
    @download is some(opened)
      and @pick is some(kept)
      and any pick.choose(from, given) returned made {
        identical(from, opened)
          and given == asked
          and identical(made, kept.value)
          and result == reply_for(made)
      }
  }

  claim if request is not :open(_) and (fails or request is not :pick(_)) {
    identical(@pick, old @pick)
  }

  // **LIST** sends the pick's listing, or else the download's, from that offset.
  claim if succeeds and request is :list(offset) {
    @download is some(opened) and {
      listing = (@pick?.listing else opened.listing).bytes
      result == piece(listing[offset..min(offset + max_piece_size, listing.size)])
    }
  }

  // **READ** sends the file that's listed at that path, and only if it has that hash.
  claim if succeeds and request is :read(hash, offset, path) {
    old @download is some(opened)
      and opened.entry(path) is some(listed)
      and hash == codec.hex(listed.hash)
      and any Download.contents(_, _, entry, at, size) returned bytes {
        entry == listed
          and at == offset
          and size == min(listed.size - offset, max_piece_size)
          and result == piece(bytes)
      }
  }

  match request {
    :new(limits) => {
      if not rate.spend(new_readers, "{@caller}", 1) { fail Refusal.busy }
      concat(["OK {readers.register(limits)}\n"])
    }
    :open(token) => {
      @download = none
      @share = none
      @pick = none
      opened = visit.open(root, token)
      @share = Quotas.reserve(@caller, opened.layout.names.paths.size) else fail Refusal.busy
      reply = concat(["OK {opened.listing.size} {checksum(opened.listing)}\n"])
      @download = opened
      reply
    }
    :pick(asked) => {
      opened = @download else fail Refusal.not_open
      picked = cores.compute(() => Frozen.of(pick.choose(opened, asked))) else fail Refusal.busy
      reply = reply_for(picked.value)
      @pick = picked
      reply
    }
    :list(offset) => {
      opened = @download else fail Refusal.not_open
      listing = (@pick?.listing else opened.listing).bytes
      piece(listing[offset..offset + piece_size(listing.size, offset)])
    }
    :read(hash, offset, path) => {
      edit opened = @download else fail Refusal.not_open
      entry = opened.entry(path) else fail Refusal.missing

      // A reader that resumes a file mustn't get the rest of a newer version.
      if hash != codec.hex(entry.hash) { fail Refusal.changed }
      piece(opened.contents(root, entry, offset, piece_size(entry.size, offset)))
    }
  }
}

fn reply_for(picked: Pick) -> List<u8> {
  var reply = "OK {picked.listing.size} {checksum(picked.listing)} {picked.used} {picked.passed}"
  if picked.next is some(source) {
    reply.add(" {system.raw_name_bytes(source).percent_encode(plain_in_a_path)}")
  }

  concat([reply, "\n"])
}

fn piece_size(total: Int, offset: Offset) -> Int fails Refusal {
  if offset > total { fail Refusal.bad }
  min(total - offset, max_piece_size)
}

fn piece(bytes: [u8]) -> List<u8> { concat(["PIECE {bytes.size} {checksum(bytes)}\n", bytes]) }

fn checksum(bytes: [u8]) -> Text { codec.hex(sha256.sha256(bytes)) }

pub fn send_goodbye(socket: net.Conn, reason: listener.EndReason) {
  match reason {
    :full => _ = Net.write(socket, "ERR busy\n")
    :too_long => _ = Net.write(socket, "ERR unknown\n")
    :draining | :idle | :stopped(_) | :closed | :aborted => {}
  }
}
