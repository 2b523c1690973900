// Starting and stopping the server. These tests, and those in scenes/, run the real main on a
// simulated network and clock.
import server/scenarios { checkpoint, send_sigterm, wait }
import ./scenes/clients { join, receive, send }
import ./scenes/games { trio }

pub fn with_server(scenario: fn()) {
  scenarios.run(main, settings: ["--listen", "127.0.0.1:8090"], scenario)
}

test "--turn and --pause set the times" with scenarios {
  scenarios.run(
    main,
    settings: ["--listen", "127.0.0.1:8090", "--turn", "20s", "--pause", "3s"],
    () => {
      for name in trio { _ = join(name) }
      expect not send("Ann", "/start").contains("Call a question")
      wait(3s)
      expect receive("Ann").contains("[20s]")
      wait(20s)
      expect receive("Ann").contains("Your time ran out")
    },
  )
}

test "a turn of no time, or a negative pause, is refused" with scenarios {
  scenarios.run(main, autostart: false, () => {
    (option, complaint) = each(
      ("--turn 0s", "--turn has to be more than 0s"),
      ("--pause=-1s", "--pause has to be a length of time"),
    )
    ended = scenarios.run_command("--listen 127.0.0.1:8090 {option}")
    expect ended.exit_code == 2 and ended.stdout == "" and ended.stderr.contains(complaint)
  })
}

test "a shutdown says goodbye, and doesn't wait for players" with scenarios {
  with_server(() => {
    _ = join("Ann")
    since = checkpoint()
    send_sigterm()
    expect since.exit_codes() == [0]
    expect checkpoint().at - since.at < 1000
    expect receive("Ann") == "The server is shutting down."
  })
}
