// The clients that the scenes use. They run the real main on a simulated network, disk and clock.
import server/scenarios { close, set_disk_fault, write_bytes }
import ./main

pub const site_token = "0123456789abcdef"
pub const piece = 65_536

pub fn flags(capacity: Int, token: Str = site_token) -> List<Text> {
  ["--listen", "127.0.0.1:8090", "--capacity", "{capacity}", "TOKENS=site:{token}"]
}

// The holding area has room for that many pieces.
pub fn with_server(room: Int, scenario: fn()) {
  scenarios.run(main.main, settings: flags(room * piece), scenario)
}

// The area has room for ten pieces, and the holding time is the one given.
pub fn with_hold(hold: Duration, scenario: fn()) {
  scenarios.run(main.main, settings: flags(10 * piece) + ["--hold", "{hold}"], scenario)
}

// Sends bytes on the named connection, which stays open. Returns the reply, which is empty if there
// wasn't one.
pub fn send_bytes(connection: Str, bytes: [u8]) -> Text {
  write_bytes(connection, bytes, 10s).bytes().utf8_lossy().trim_end()
}

pub fn send(connection: Str, line: Str) -> Text { send_bytes(connection, "{line}\n") }

// Sends one command as the site, on a connection of its own.
pub fn ask(command: Str) -> Text {
  expect send("site", "AUTH {site_token}") == "OK"
  reply = send("site", command)
  close("site")
  reply
}

// The figures on that line of REPORT.
pub fn reported(name: Str) -> Text { figures_in(ask("REPORT"), name) }

// The same for TRIALS, where they're in the order real, odds, soon, idle, oldest.
pub fn tried(name: Str) -> Text { figures_in(ask("TRIALS"), name) }

pub fn trials_are_zero() -> Bool {
  tried("returns") == "0"
    and ["discarded", "saved", "lost", "setbacks"].all(name => tried(name) == "0 0 0 0 0")
}

fn figures_in(report: Str, name: Str) -> Text {
  line = report.lines().first_where(it => it.starts_with("{name} ")) else panic("no {name} line")
  line.words().list()[1..].join(" ")
}

// A video's sender uses the connection that's called `name`.
pub data Video { name: Text, size: Int, id: Text, ticket: Text }

pub fn create(name: Str, size: Int) -> Video {
  reply = ask("CREATE {size}")
  ["OK", id, ticket] = reply.words().list() else panic("CREATE got {reply}")
  Video { name, size, id, ticket }
}

pub fn Video.status(self) -> Text { ask("STATUS {@id}") }

pub fn Video.cancel(self) -> Text { ask("CANCEL {@id}") }

pub fn Video.pieces_held(self) -> Int {
  (@status().words().get(2)?.to_int() else panic("STATUS failed")) / piece
}

// Each piece of each video has different contents.
pub fn Video.contents(self, index: Int) -> Text {
  pattern = "<{@name}-{index}>"
  pattern.repeat(piece / pattern.size + 1).first_bytes(min(piece, @size - index * piece))
}

// Only an open connection can be closed, and an empty write opens one.
pub fn hang_up(connection: Str) {
  _ = write_bytes(connection, "", 1ms)
  close(connection)
}

pub fn Video.open(self) -> Text {
  hang_up(@name)
  send(@name, "OPEN {@ticket}")
}

// Sends OPEN on a slow disk, and returns while the first of its changes is being saved.
pub fn Video.begin_opening(self) {
  set_disk_fault(:slow(1s))
  hang_up(@name)
  expect write_bytes(@name, "OPEN {@ticket}\n", 500ms).bytes().is_empty()
}

pub fn Video.await_reply(self) -> Text { send_bytes(@name, "") }

pub fn Video.put(self, index: Int) -> Text {
  contents = @contents(index)
  send_bytes(@name, "PUT {index * piece} {contents.size}\n{contents}")
}

pub fn Video.pause(self) -> Text { send(@name, "PAUSE") }

// Opens the upload, and sends from where the server says until it holds `count` pieces.
pub fn Video.send_up_to(self, count: Int) {
  reply = @open()
  ["OK", offset, _, _, _] = reply.words().list() else panic("OPEN got {reply}")
  for index in (offset.to_int() else panic("OPEN got {reply}")) / piece..count {
    end = (index + 1) * piece
    expect @put(index) == if end >= @size { "DONE" } else { "OK {end}" }
  }
}

pub fn Video.finish(self) { @send_up_to(@size.ceil_div(piece)) }

// Whether the site gets exactly the bytes that the sender has.
pub fn Video.arrived_intact(self) -> Bool {
  for index in 0..@size.ceil_div(piece) {
    contents = @contents(index)
    if ask("READ {@id} {index * piece}") != "OK {contents.size}\n{contents}" { return false }
  }

  true
}

// Sends all of a new video, which the site then releases.
pub fn deliver(name: Str, pieces: Int) {
  video = create(name, pieces * piece)
  video.finish()
  expect ask("RELEASE {video.id}") == "OK"
}

// Sends some of a new video's pieces, and leaves.
pub fn abandon(name: Str, sent: Int, of: Int) -> Video {
  video = create(name, of * piece)
  video.send_up_to(sent)
  expect video.pause().starts_with("OK")
  video
}

// Makes a history after which `odds` trims Bo first, `soon` Cy, and `idle` Ann, and resets the
// trials' figures. Returns those three, who have sent one, two and three pieces of four.
pub fn three_who_rank_differently() -> List<Video> {
  for sent in [1, 2] {
    regular = abandon("regular", sent, of: 4)
    regular.finish()
    expect ask("RELEASE {regular.id}") == "OK"
  }

  expect abandon("quitter", 2, of: 4).cancel() == "OK"
  expect ask("TRIALS reset") == "OK"
  [abandon("ann", 1, of: 4), abandon("bo", 2, of: 4), abandon("cy", 3, of: 4)]
}

pub fn pieces_held(videos: [Video]) -> List<Int> { videos.map(video => video.pieces_held()) }
