// The Unix socket between the controller and the simulator, which carries a line of JSON for each
// message. The controller sends a Move, and the simulator sends Reports.
import json { Json }
import net
import streams
import ./motion { Move, Steps }
import ./home { Home }
import ./tally { Tally }

// A report never has a position in it, since the joints don't know theirs.
pub type Report =
  // The greeting. The arm is still, and no earlier controller can move it again.
  | ready(Tally, last_taken: Steps)
  | progress(taken: Steps)
  | stopped(taken: Steps, is_on_switch: Bool)
  | collided

// Each report says how many moves the simulator had received on this link. Recovery makes many
// moves that are alike, so a late or repeated report could otherwise pass for a later move's. It
// also says whose simulator this is, since a socket can be linked into another rig.
pub data Reply is Json { version: Version, home: Home, turn: Int, report: Report }

// A simulator may outlive its build. One that dropped a part of each move would spoil its tally for
// good, so the controller gives up on another version at the greeting.
pub const version = 4
type Version = Int where it == version

pub data OutOfTurn {}

// The simulator that answered is another rig's.
pub data Stranger {}

// The other side has gone, has taken too long, or has sent something that isn't a message.
pub data Lost {}

pub unique type Link { connection: net.Conn, home: Home, lines: streams.LineReader, turn: Int = 0 }

const max_message_bytes = 1024

pub fn Link.new(take connection: net.Conn, home: Home) -> Link {
  Link { connection, home, lines: streams.LineReader.new_fail_fast(max_message_bytes) }
}

fn Link.send<T: Json>(self, message: T) {
  @connection.add("{json.encode(message)}\n") catch _ { fail Lost {} }
}

fn Link.receive<T: Json + Owned>(edit self) -> T {
  has_line = @connection.next_line(edit @lines) catch _ { fail Lost {} }
  if not has_line { fail Lost {} }
  json.decode<T>(@lines.line()) catch _ { fail Lost {} }
}

pub fn Link.send_move(edit self, move: Move) {
  @turn += 1
  @send(move)
}

pub fn Link.receive_move(edit self) -> Move {
  move = @receive<Move>()
  @turn += 1
  move
}

pub fn Link.send_report(self, report: Report) {
  @send(Reply { version, home: @home, turn: @turn, report })
}

pub fn Link.receive_report(edit self) -> Report {
  reply = @receive<Reply>()
  if reply.home != @home { fail Stranger {} }
  if reply.turn != @turn { fail OutOfTurn {} }
  reply.report
}
