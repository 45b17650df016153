// These tests run the real main on a simulated network and clock.
import runtime
import sim
import server/scenarios {
  checkpoint, run_command, send_sigterm, start_command, udp_connect_to, wait, write_bytes,
}
import ./asking { down, limit_of, look_across, summary, theme_of }

with scenarios

fn with_server(scenario: fn()) { with_program(main, scenario) }

fn with_program(program: concurrent fn() -> u8, scenario: fn()) {
  scenarios.run(
    program,
    settings: ["--listen", "127.0.0.1:8090", "--words", "words.txt", "--recent", "recent.txt"],
    files: [
      ("words.txt", "maçã\nmaca\nmico\nmala\nmoça\nar\nas\nos\nir\n"),
      ("recent.txt", "MOÇA\n"),
    ],
    scenario,
  )
}

// Sends a datagram, and returns the reply, which is empty if there's none.
fn send(datagram: [u8], editor: Str = "editor") -> Text {
  udp_connect_to(editor, 8090)
  write_bytes(editor, datagram, 1s).bytes().utf8_lossy()
}

const request = `{"id":7,"grid":["M.Ç.","#.#."],"row":0,"column":2,"direction":"across"}`

test "a reply has the request's id, the slot under the cursor and the best words for it" {
  with_server(() => {
    expect send(request)
      == [
        `{"id":7,"status":"ok","slot":{"row":0,"column":0,"direction":"across","pattern":"M.C."},`,
        `"count":3,"suggestions":[`,
        `{"letters":"MACA","spellings":["maçã","maca"],"score":2,"recent":false},`,
        `{"letters":"MICO","spellings":["mico"],"score":1,"recent":false},`,
        `{"letters":"MOCA","spellings":["moça"],"score":0.71,"recent":true}]}`,
      ].join("")
  })
}

fn request_for(rows: Str) -> Text { request.replace(`"M.Ç.","#.#."`, rows) }

test "a reply with no suggestions says why" {
  with_server(() => {
    slot =
      `"slot":{"row":0,"column":0,"direction":"across","pattern":"MAL."},"count":0,"suggestions":[]`
    expect send(request_for(`"MAL.","###Z"`))
      == [
        `{"id":7,"status":"blocked",`,
        slot,
        `,"blocked_by":[{"at":3,"slot":{"row":0,"column":3,"direction":"down","pattern":".Z"},`,
        `"accepts":""}]}`,
      ].join("")
    expect send(request_for(`"MAL.","####","MALA"`))
      == `{"id":7,"status":"already_in_grid",` + slot + "}"
    expect send(request_for(`"MAL.."`)).starts_with(`{"id":7,"status":"no_word_fits",`)
  })
}

test "a look across the grid sees a slot that the crossings don't, and isn't mixed up with them" {
  with_server(() => {
    doomed = request_for(`"M.Ç.","####","Z.##"`)
    across_grid = doomed.replace("}", `,"look":"grid"}`)
    for _ in 0..2 {
      expect send(doomed).contains(`"status":"ok"`) and not send(doomed).contains("surviving")
      expect send(across_grid)
        == [
          `{"id":7,"status":"dead_end",`,
          `"slot":{"row":0,"column":0,"direction":"across","pattern":"M.C."},"count":3,"surviving":0,`,
          `"dead":{"row":2,"column":0,"direction":"across","pattern":"Z."},"suggestions":[]}`,
        ].join("")
      expect send(across_grid.replace("Z.", "A.")).contains(`"count":3,"surviving":3,"next":`)
    }
  })
}

test "one editor's theme doesn't change another's reply" {
  with_server(() => {
    themed = request.replace("}", `,"limit":1,"theme":["Moca"]}`)
    usual = send(request, "another editor")
    for _ in 0..2 {
      expect send(themed).ends_with(
        `[{"letters":"MOCA","spellings":["moça"],"score":0.71,"recent":true,"theme":true}]}`
      )
      expect send(request, "another editor") == usual
    }
  })
}

fn refusal(error: Str) -> Text { `{"id":7,"status":"bad_request","error":"` + error + `"}` }

test "a bad request is told what's wrong, and the server carries on" {
  with_server(() => {
    expect send(request.replace("M.Ç.", "M.Ç"))
      == refusal("the grid's rows must all have the same number of cells")
    expect send(request.replace("across", "down"))
      == refusal("no slot of two or more cells runs through that cell in that direction")
    expect send(request.replace("across", "up")) == refusal(`\"direction\": must be across or down`)
    expect send(request).contains(`"status":"ok"`)
  })
}

test "a datagram that isn't a request gets no reply" {
  with_server(() => {
    expect send("hello") == ""
    expect send([0, 255]) == ""
    expect send("[7]") == ""
    expect send(request.replace(`"id":7,`, "")) == ""
    expect send(send(request)) == ""
    expect send(send(`{"id":7}`)) == ""
  })
}

test "the server stops cleanly on SIGTERM" {
  with_server(() => {
    since = checkpoint()
    send_sigterm()
    expect since.exit_codes() == [0]
  })
}

test "the server won't start without a word list that it can use" {
  files: [(Str, [u8])] = [("latin1.txt", [0xe9, '\n']), ("scored.txt", "# words\nsol;50\nmar;40\n")]
  scenarios.run(main, autostart: false, files: files, () => {
    for name in ["missing.txt", "latin1.txt", "scored.txt"] {
      ended = run_command("--listen 127.0.0.1:8090 --words {name}")
      expect ended.exit_code == 2 and ended.stderr.contains(name)
    }

    expect run_command("--listen 127.0.0.1:8090 --words scored.txt").stderr
      .contains("lines that no grid could hold: 2, first at line 2")
  })
}

test "the server won't start if the file of recent words is missing" {
  scenarios.run(main, autostart: false, files: [("words.txt", "sol\n")], () => {
    ended = run_command("--listen 127.0.0.1:8090 --words words.txt --recent recent.txt")
    expect ended.exit_code == 2 and ended.stderr.contains("recent.txt")
  })
}

test "the server won't start if an option is given twice, even with the same value" {
  again = each(
    "--recent june.txt",
    "--recent may.txt",
    "--recent=june.txt",
    "--words june.txt",
    "--words words.txt",
    "--listen 127.0.0.1:8091",
    "--listen 127.0.0.1:8090",
  )

  files: [(Str, [u8])] = [("words.txt", "mar\nsol\n"), ("may.txt", "mar\n"), ("june.txt", "sol\n")]
  scenarios.run(main, autostart: false, files: files, () => {
    ended = run_command("--listen 127.0.0.1:8090 --words words.txt --recent may.txt {again}")
    expect ended.exit_code == 2 and ended.stderr.contains(again.replace("=", " ").cut(' ').0)
  })
}

fn with_lists(words: Str, recent: [u8], scenario: fn()) {
  files: [(Str, [u8])] = [("words.txt", words), ("recent.txt", recent)]
  scenarios.run(main, autostart: false, files: files, scenario)
}

const options = "--listen 127.0.0.1:8090 --words words.txt --recent recent.txt"

// Starts the server, and returns all that it prints and logs as it starts.
fn start_server() -> Text {
  since = checkpoint()
  _ = start_command(options)
  wait(1s)
  since.log_lines().join("\n") + since.output()
}

const three_cells = `{"id":7,"grid":["..."],"row":0,"column":0,"direction":"across"}`

test "byte-order marks are skipped at the start of any line, in both files" {
  words = "¤mar\nsol\n¤# more\n¤¤rio\n".replace("¤", "\u{feff}")
  with_lists(words, "\u{feff}mar\r\n\u{feff}sol\r\n", () => {
    expect start_server().trim() == "listening on 127.0.0.1:8090 with 3 words"
    expect send(three_cells).ends_with(
      `[{"letters":"RIO","spellings":["rio"],"score":1,"recent":false},`
        + `{"letters":"MAR","spellings":["mar"],"score":0.5,"recent":true},`
        + `{"letters":"SOL","spellings":["sol"],"score":0.5,"recent":true}]}`
    )
  })
}

test "the server won't start if the recent file has lines, but no usable word" {
  recent = each("mar;12\nsol;3\n", "mar\rsol\r", "# May\n\nmar;12", "# May\rmar\rsol\r")
  with_lists("mar\nsol\n", recent, () => {
    ended = run_command(options)
    expect ended.exit_code == 2 and ended.stderr.contains("the recent file has no usable words")
  })
}

test "both files' unusable lines are logged before either is refused, and the recent file first" {
  logged = ": lines that no grid could hold: 1, first at line 1\n"
  (recent, said) = each(
    ("mar;12\n", "\"recent.txt\"{logged}the recent file has no usable words\n"),
    ("mar\n", "the word list has no usable words\n"),
  )

  with_lists("sol;3\n", recent, () => {
    ended = run_command(options)
    expect ended.exit_code == 2 and ended.stderr == "\"words.txt\"{logged}{said}"
  })
}

test "the server won't start if the recent file isn't UTF-8, though it begins with a word" {
  with_lists("sol\n", concat(["mar\n", [0xe9], "\n"]), () => {
    ended = run_command(options)
    expect ended.exit_code == 2 and ended.stderr == "\"recent.txt\": it isn't UTF-8 text\n"
  })
}

test "a recent file may be empty, or have only blank lines, comments or unlisted words" {
  recent =
    each("", "# none yet", "\u{feff}", "\n \r\n\u{feff}# none\r\n", "# none\r\r# yet\r", "rio")
  with_lists("mar\nsol\n", recent, () => {
    expect start_server().trim() == "listening on 127.0.0.1:8090 with 2 words"
  })
}

test "a recent file with one usable word is used, and its other lines are logged" {
  with_lists("mar\nsol\n", "mar;12\nsol\n", () => {
    expect start_server().contains("lines that no grid could hold: 1, first at line 1")
    expect send(three_cells).ends_with(
      `"recent":false},{"letters":"SOL","spellings":["sol"],"score":0.5,"recent":true}]}`
    )
  })
}

type Line = word | marked_word | scored_word | comment | blank

type Lines = List<Line> where it.size <= 6

test "the server never starts with a recent file that it got nothing from, or hides a lost word" (
  lines: Lines,
) {
  words = List.filled_by(lines.size, k => "ma{Char(u8('a' + k))}")
  ending = each("\n", "\r\n", "\r")
  texts = List.filled_by(lines.size, k => match lines[k] {
    :word => words[k]
    :marked_word => "\u{feff}{words[k]}"
    :scored_word => "{words[k]};12"
    :comment => "# May"
    :blank => ""
  })

  written = lines.count(line => line is not :comment | :blank)
  with_lists("sol\n" + words.join("\n"), texts.join(ending), () => {
    since = checkpoint()
    said = start_server()
    if since.exit_codes() == [2] {
      expect written > 0
        and (ending == "\r" or lines.count(line => line is :scored_word) == written)
      return
    }

    marked = send(three_cells).count(`"recent":true`)
    expect (marked > 0) == (written > 0)
    expect (marked < written) == said.contains("lines that no grid could hold")
  })
}

fn with_started(words: Str, recent: Str, scenario: fn()) {
  with_lists(words, recent, () => {
    _ = start_server()
    scenario()
  })
}

test "one suggestion can be recent, in the theme and a repeat" {
  with_started("ama\namo\nar\nor\n", "ama\n", () => {
    rows: List<Text> = [".R", ".#", ".R"]
    reply = send(asking.request(rows, cursor: down(1, 0)))
    expect summary(reply) == "ok 2: AMO 1, AMA 0.5 repeats"
    expect reply.contains(`"score":1,"recent":false}`) and reply.contains(`0.5,"recent":true,`)
    expect send(asking.request(rows, theme_of(["amá"]) + look_across + limit_of(1), down(1, 0)))
      == [
        `{"id":1,"status":"ok","slot":{"row":0,"column":0,"direction":"down","pattern":"..."},`,
        `"count":2,"surviving":2,`,
        `"next":{"slot":{"row":0,"column":0,"direction":"across","pattern":".R"},"surviving":1},`,
        `"suggestions":[{"letters":"AMA","spellings":["ama"],"score":0.5,"recent":true,`,
        `"theme":true,"repeats":true}]}`,
      ].join("")
  })
}

test "crossings that block together are named with either look, whatever the limit and theme" {
  with_started("mar\nsol\nmá\nlê\nai\noi\n", "", () => {
    slot = `{"row":0,"column":0,"direction":"across","pattern":"..."}`
    head = `{"id":1,"status":"blocked","slot":` + slot + `,"count":0`
    lists = [
      `,"suggestions":[],"blocked_by":[`,
      `{"at":0,"slot":{"row":0,"column":0,"direction":"down","pattern":".A"},"accepts":"M"},`,
      `{"at":2,"slot":{"row":0,"column":2,"direction":"down","pattern":".E"},"accepts":"L"}]}`,
    ].join("")
    more = limit_of(0) + theme_of(["mar"])
    expect send(asking.request(["...", "ÁIÊ"], more)) == head + lists
    expect send(asking.request(["...", "ÁIÊ"], more + look_across))
      == head + `,"surviving":0,"dead":` + slot + lists
  })
}

test "a word of one letter is enough to start with, though no slot is that short" {
  with_lists("a\n", "", () => {
    expect start_server().trim() == "listening on 127.0.0.1:8090 with 1 words"
    slot = `{"row":0,"column":0,"direction":"across","pattern":".."}`
    head = `{"id":1,"status":"no_word_fits","slot":` + slot + `,"count":0`
    expect send(asking.request([".."])) == head + `,"suggestions":[]}`
    expect send(asking.request([".."], look_across))
      == head + `,"surviving":0,"dead":` + slot + `,"suggestions":[]}`

    no_slot = refusal("no slot of two or more cells runs through that cell in that direction")
    expect send(asking.request(["."], id: 7)) == no_slot
    expect send(asking.request([], id: 7)) == no_slot
  })
}

test "half of a surrogate pair is refused, without its field's name" {
  with_started("ar\n", "", () => {
    expect send(asking.request([".."], `,"theme":["\ud800"]`, id: 7))
      == refusal(`\"*\": has half of a surrogate pair`)
  })
}

test "a best word that fits no datagram loses only the replies that would have it" {
  with_started("a{"-".repeat(70_000)}r\nas\n", "", () => {
    expect send(asking.request([".."])) == ""
    expect summary(send(asking.request([".."], limit_of(0)))) == "ok 2:"
    expect summary(send(asking.request([".S"]))) == "ok 1: AS 1"
  })
}

test "given port 0, the server says which port it got" {
  scenarios.run(main, autostart: false, files: [("words.txt", "sol\n")], () => {
    since = checkpoint()
    _ = start_command("--listen 127.0.0.1:0 --words words.txt")
    wait(1s)
    expect since.output().starts_with("listening on 127.0.0.1:")
    expect not since.output().contains(":0 ")
  })
}

// A network that panics in place of sending the reply to request 13.
type UnluckyUdp {}

UnluckyUdp is Udp {
  forward listen, connect, connect_public, write, write_all, send, send_public
  forward receive, receive_now, reply_all, close

  fn reply(self, socket: net.Socket, to: net.Peer, bytes: [u8]) -> Udp.reply {
    if bytes.starts_with(`{"id":13,`) { panic("this reply is unlucky") }
    Udp.reply(socket, to, bytes)
  }
}

test "a panic loses only the reply that was being made" with Udp = UnluckyUdp {} {
  sim.allow_panics(2)
  with_server(() => {
    reply = send(request)
    expect reply.contains(`"status":"ok"`)
    for _ in 0..2 {
      expect send(request.replace(`"id":7`, `"id":13`)) == ""
      expect send(request) == reply and send(request, "another editor") == reply
    }
  })
}

// A network on which every wait for a datagram ends in a panic, or in a stop of another kind.
type BrokenUdp { is_panic: Bool }

BrokenUdp is Udp {
  forward listen, connect, connect_public, write, write_all, send, send_public
  forward receive_now, reply, reply_all, close

  fn receive(self, _socket: net.Socket, edit _into: List<u8>, _max_bytes: Int) -> Udp.receive {
    if @is_panic { panic("the network is broken") }
    runtime.abort_task(:transient("broken"))
  }
}

test "a loop that's stopped before it has a datagram isn't started again, whatever stopped it"
    with Udp = BrokenUdp { is_panic: each(true, false) } {
  sim.allow_panics(1)
  scenarios.run(main, autostart: false, files: [("words.txt", "sol\n")], () => {
    ended = run_command("--listen 127.0.0.1:0 --words words.txt")
    expect ended.exit_code == 1 and ended.stderr.contains("can't answer")
  })
}

// The places where a lack of memory can stop the loop.
type Stop = before_receiving | after_receiving | replying

type Shortage { stops: List<Stop> = [] }

fn Shortage.begin(edit self, stops: List<Stop>) { @stops = stops }

fn Shortage.strikes(edit self, place: Stop) -> Bool {
  if @stops.first() != place { return false }
  _ = @stops.remove(0)
  true
}

locked port Memory = Shortage { begin, strikes }

fn stop_if_short(place: Stop) {
  if Memory.strikes(place) { runtime.abort_task(:transient("short")) }
}

type ShortUdp {}

ShortUdp is Udp {
  forward listen, connect, connect_public, write, write_all, send, send_public
  forward receive_now, reply_all, close

  fn receive(self, socket: net.Socket, edit into: List<u8>, max_bytes: Int) -> Udp.receive {
    stop_if_short(:before_receiving)
    received = Udp.receive(socket, edit into, max_bytes)
    if received is :ok(_, _) { stop_if_short(:after_receiving) }
    received
  }

  fn reply(self, socket: net.Socket, to: net.Peer, bytes: [u8]) -> Udp.reply {
    stop_if_short(:replying)
    Udp.reply(socket, to, bytes)
  }
}

// Only the server is short of memory, and not its editors.
fn short_main() -> u8 {
  with Udp = ShortUdp {} { main() }
}

type Stops = List<Stop> where it.size <= 20

test "once it has answered, no run of stops ends the server, or loses more replies than it hit" (
  stops: Stops,
) with Memory = Shortage {} {
  sim.allow_panics(stops.size)
  with_program(short_main, () => {
    reply = send(request)
    since = checkpoint()
    Memory.begin(stops)
    replies = List.filled_by(stops.size + 1, n => send(request, "editor {n % 4}"))
    lost = stops.count(stop => stop is not :before_receiving)
    expect since.exit_codes() == []
    expect replies.count(each => each == reply) == replies.size - lost
  })
}
