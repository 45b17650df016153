// These tests run the real main on a simulated network and clock.
import server/scenarios { checkpoint, send_sigterm, udp_connect_to, write_bytes }

with scenarios

fn with_server(scenario: fn()) {
  scenarios.run(main, settings: ["--listen", "127.0.0.1:8090"], scenario)
}

// Sends a datagram, and returns the reply, which is empty if there's none.
fn send(datagram: [u8], editor: Str = "editor") -> Text {
  udp_connect_to(editor, 8090)
  write_bytes(editor, datagram, 1s).bytes().utf8_lossy()
}

const request = `{"id":7,"grid":["M.Ç.","#.#."],"row":0,"column":2,"direction":"across"}`

test "a reply has the request's id, and the slot under the cursor" {
  with_server(() => {
    expect send(request)
      == `{"id":7,"status":"ok","slot":{"row":0,"column":0,"direction":"across","pattern":"M.C."}}`
  })
}

fn refusal(error: Str) -> Text { `{"id":7,"status":"bad_request","error":"` + error + `"}` }

test "a bad request is told what's wrong, and the server carries on" {
  with_server(() => {
    expect send(request.replace("M.Ç.", "M.Ç"))
      == refusal("the grid's rows must all have the same number of cells")
    expect send(request.replace("across", "down"))
      == refusal("no slot of two or more cells runs through that cell in that direction")
    expect send(request.replace("across", "up")) == refusal(`\"direction\": must be across or down`)
    expect send(request).contains(`"status":"ok"`)
  })
}

test "a datagram that isn't a request gets no reply" {
  with_server(() => {
    expect send("hello") == ""
    expect send([0, 255]) == ""
    expect send("[7]") == ""
    expect send(request.replace(`"id":7,`, "")) == ""
    expect send(send(request)) == ""
    expect send(send(`{"id":7}`)) == ""
  })
}

test "the server stops cleanly on SIGTERM" {
  with_server(() => {
    since = checkpoint()
    send_sigterm()
    expect since.exit_codes() == [0]
  })
}
