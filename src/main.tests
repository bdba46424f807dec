// Starting and stopping the server, and its rounds. The protocol's tests are in src/protocol/.
import server/scenarios { checkpoint, send_sigterm }
import ./protocol/scene { small_register, top_left, with_server }

with scenarios

test "the server stops at once when it's told to" {
  with_server(small_register, () => {
    since = checkpoint()
    send_sigterm()
    expect since.exit_codes() == [0] and checkpoint().at - since.at < 1000
  })
}

test "a register that's too large is refused at the start" {
  scenarios.run(main, autostart: false, () => {
    size = each("--width 32769", "--height 0", "--pages 2 --width 32768 --height 32768")
    expect scenarios.run_command("--listen 127.0.0.1:8090 {size}").exit_code == 2
  })
}

test "tiles that a lapse holds back during a round don't count as sent" {
  var server = Server([draw_page(1, 200, 150)], Issuer([7; 16], Clock.monotonic()))
  peer = net.fake_sender([10, 0, 0, 1], 1)
  start = Clock.monotonic()
  some(:opened(ticket, _, _, _)) = server.handle(peer, :open(1), start) else panic("it didn't open")
  for time in [0s, 59s] {
    _ = server.handle(peer, :view(ticket, 1, top_left), start + time)
  }

  socket = net.listen_udp("127.0.0.1", 8090)
  round = each(0.9s, 1s)
  _ = tasks.sleep(59s + round)
  send_tiles(socket, edit server, start + 59s)
  expect Udp.reply_all.calls.size == if round < 1s { 1 } else { 0 }

  // Either way, the reader is sent one batch, which starts from the top.
  now = Clock.monotonic()
  some(:opened(fresh, _, _, _)) = server.handle(peer, :open(1), now) else panic("it didn't open")
  _ = server.handle(peer, :renew(ticket, fresh), now)
  send_tiles(socket, edit server, start + 59s)
  expect Udp.reply_all.calls.size == 1
  expect Udp.reply_all.calls[0].args.bytes[19..24] == [3, 0, 0, 0, 0]
}
