// Parses the lines that clients send. README.md describes the commands.
import server/listener
import ./policy { Policy }
import ./rejection { Rejection }
import ./ticket { Ticket, UploadId }
import ./upload { HoldTime }

const max_line_size = 1_024

// The first line says who is calling.
pub type Greeting = open(Ticket) | auth(token: Text)

pub type SenderCommand = put(offset: Int, length: Int) | pause

pub type StaffCommand =
  | create(size: Int)
  | status(UploadId)
  | finished
  | read_piece(UploadId, offset: Int)
  | release(UploadId)
  | cancel(UploadId)
  | report
  | odds
  | policy
  | switch_policy(Policy)
  | trials
  | reset_trials
  | hold
  | change_hold(HoldTime)

// Waits for the next line. A shutdown doesn't wait for a connection that is waiting here.
pub fn next_line(edit connection: listener.Connection) -> Text {
  connection.mark_idle()
  connection.read_line(max_line_size).utf8() else fail Rejection.syntax
}

pub fn parse_greeting(line: Str) -> Greeting {
  match line.words().list() {
    ["OPEN", ticket] => :open(Ticket(ticket))
    ["AUTH", token] => :auth(token)
    else => fail Rejection.syntax
  }
}

pub fn parse_sender_command(line: Str) -> SenderCommand {
  match line.words().list() {
    ["PUT", offset, length] => :put(parse_number(offset), parse_number(length))
    ["PAUSE"] => :pause
    else => fail Rejection.syntax
  }
}

pub fn parse_staff_command(line: Str) -> StaffCommand {
  match line.words().list() {
    ["CREATE", size] => :create(parse_number(size))
    ["STATUS", id] => :status(id)
    ["FINISHED"] => :finished
    ["READ", id, offset] => :read_piece(id, parse_number(offset))
    ["RELEASE", id] => :release(id)
    ["CANCEL", id] => :cancel(id)
    ["REPORT"] => :report
    ["ODDS"] => :odds
    ["POLICY"] => :policy
    ["POLICY", name] => :switch_policy(Policy.from_name(name) else fail Rejection.syntax)
    ["TRIALS"] => :trials
    ["TRIALS", "reset"] => :reset_trials
    ["HOLD"] => :hold
    ["HOLD", seconds] => :change_hold(parse_hold(seconds))
    else => fail Rejection.syntax
  }
}

fn parse_hold(seconds: Str) -> HoldTime {
  HoldTime.of(Duration.from_seconds(parse_number(seconds))) else fail Rejection.syntax
}

fn parse_number(word: Str) -> Int { word.parse_digits(10) else fail Rejection.syntax }
