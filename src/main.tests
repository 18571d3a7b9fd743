// These tests run the real main on a simulated network and clock.
import server/scenarios { checkpoint, main_host, send_sigterm, udp_connect_to, write_bytes }
import ./asking { house }

with scenarios

const school = "shape=hip length=30000 width=18000 pitch=25 overhang=600"
const store = "shape=gable length=60000 width=40000 pitch=20 overhang=600 truck=3000"

fn with_server(scenario: fn()) {
  scenarios.run(main, settings: ["--listen", "127.0.0.1:8090"], scenario)
}

// Sends a datagram, and returns what comes back within a second.
fn send(client: Str, text: Str) -> Text {
  udp_connect_to(client, 8090)
  write_bytes(client, text, 1s).bytes().utf8_lossy()
}

// That many dealers send a LIST for the roof at once. Each has to get what an idle server gives.
fn replies_to_crowd(dealers: Int, roof: Str) -> List<Text> {
  // Sending takes time, in which the line would start to move. The socket holds 256 datagrams.
  main_host().pause(100ms)
  tasks.map_index(dealers, i => {
    request = "LIST d{i} {roof}".pad_end(400)
    text = send("dealer-{i}", request)
    expect text == reply.answer(request)
    text
  })
}

// Asks about all the roofs at once. Returns whether each was answered, and after how many seconds.
fn outcomes_of(roofs: [Str]) -> List<(Bool, Int)> {
  start = Clock.monotonic()
  tasks.map(roofs, roof => {
    is_answered = answer_in_turn("LIST a {roof}") is not none
    (is_answered, (Clock.monotonic() - start).seconds())
  })
}

test "a request is answered, and gets the same answer when it's sent again" {
  with_server(() => {
    first = send("dealer", "LIST a1 {house}")
    expect first.starts_with("OK a1\n") and first.contains("roof=76.5")
    expect send("dealer", "LIST a2 shape=dome") == "ERR a2 invalid shape\n"
    expect send("dealer", "LIST a1 {house}") == first
  })
}

test "dealers who ask at once each get their own answer" {
  with_server(() => {
    requests = List.filled_by(3, i => "LIST d{i} {house.replace("8000", "{i + 5}000")}")
    replies = simulate(only: [], () => tasks.map_index(3, i => send("dealer-{i}", requests[i])))
    for i, request in requests { expect replies[i] == reply.answer(request) }
  })
}

test "medium and large roofs that arrive at once take turns, and all are answered" {
  with_server(() => {
    requests = List.filled_by(6, i => "LIST d{i} {if i % 2 == 0 { school } else { store }}")
    expect workload.of(requests[0]) == :medium and workload.of(requests[1]) == :large
    expect workload.of("LIST a {house}") == :small

    replies = simulate(only: [], () => tasks.map_index(6, i => send("dealer-{i}", requests[i])))
    for i, request in requests { expect replies[i] == reply.answer(request) }
  })
}

test "a school gets the same list however much it's padded" {
  with_server(() => {
    list = send("dealer", "LIST a {school}".pad_end(400))
    expect list.lines().has("ridge 39x2000")
    expect send("dealer", "LIST a {school}".pad_end(1500)) == list
  })
}

test "an idle server answers a roof of any size, with either verb and any padding" {
  with_server(() => {
    for roof in [house, school, store] {
      for verb in ["LIST", "CUTS"] {
        for size in [0, 399, 400, 401, 1200, 1499, 1500] {
          request = "{verb} a {roof}".pad_end(size)
          expect send("dealer", request) == reply.answer(request)
        }
      }
    }
  })
}

test "100 dealers who ask about a school at once are all answered, and so are 100 with a store" {
  (roof, line) = each((school, "ridge 39x2000"), (store, "sheets 1134x2872 162x2869"))
  with_server(() => {
    expect replies_to_crowd(100, roof).all(text => text.lines().has(line))
  })
}

test "a crowd that just fills its line is answered, and so is the next one" {
  (dealers, roof) = each((128, school), (256, store))
  with_server(() => {
    for _ in 0..2 { _ = replies_to_crowd(dealers, roof) }
  })
}

// Work takes no time in a test, so a turn that never comes stands in for a busy server.
test "a large roof waits two seconds at most, only if there's room in line, and holds up no other"
    with LargeTurn = Semaphore.new(0),
      LargeLine = Semaphore.new(2),
      MediumTurn = Semaphore.new(1),
      MediumLine = Semaphore.new(2) {
  expect outcomes_of([store, store, store, school, house])
    == [(false, 2), (false, 2), (false, 0), (true, 0), (true, 0)]
}

test "a medium roof does the same, in a line of its own"
    with LargeTurn = Semaphore.new(1),
      LargeLine = Semaphore.new(2),
      MediumTurn = Semaphore.new(0),
      MediumLine = Semaphore.new(2) {
  expect outcomes_of([school, school, school, store, house])
    == [(false, 2), (false, 2), (false, 0), (true, 0), (true, 0)]
}

test "a line is full at 128 medium roofs or 256 large ones"
    with LargeTurn = Semaphore.new(0),
      LargeLine = Semaphore.new(max_in_large_line),
      MediumTurn = Semaphore.new(0),
      MediumLine = Semaphore.new(max_in_medium_line) {
  (room, roof) = each((128, school), (256, store))
  expect outcomes_of(List.filled(room + 1, roof)) == List.filled(room, (false, 2)) + [(false, 0)]
}

test "a roof whose turn comes just within two seconds is answered"
    with LargeTurn = Semaphore.new(1),
      LargeLine = Semaphore.new(1),
      MediumTurn = Semaphore.new(1),
      MediumLine = Semaphore.new(1) {
  (_, _, outcomes) = tasks.all(
    () => semaphore.with_permit(MediumTurn, () => tasks.sleep(1990ms)),
    () => semaphore.with_permit(LargeTurn, () => tasks.sleep(1990ms)),
    () => outcomes_of([school, store]),
  )

  expect outcomes == [(true, 1), (true, 1)]
}

test "a datagram that isn't a request, or is too long, gets no reply" {
  with_server(() => {
    expect send("stranger", "ERR a1 invalid shape\n") == ""
    expect send("stranger", "LIST a1 {house}".pad_end(1501)) == ""
    expect send("dealer", "LIST a1 {house}".pad_end(1500)).starts_with("OK a1\n")
  })
}

test "a shutdown is prompt" {
  with_server(() => {
    since = checkpoint()
    send_sigterm()
    expect since.exit_codes() == [0] and checkpoint().at - since.at < 1000
  })
}
