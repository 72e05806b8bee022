stet 55 sha384:26ddffcae810c9e652173bd82c143449b901fbec22662ef3d37be99e9c436ea6b13803723d2f2c6d0cbd96cded67af8a

// All that this program may access. If its code needs more, stet check says what to add.
limits src/main.stet
  may run nothing
  only src/attempt may use src/asteroid.pull_at
  only src/mission may use src/asteroid.ground_for
  // No screen may run the clock ahead on a copy, or fly an attempt of its own from the same seed.
  only src/main may use src/app.App.new
  only src/game_loop may use src/app.App.apply, src/view.show
  only src/app may use src/mission.Mission.next_attempt, src/replay.Replay.new
  only src/app may use src/attempt.Attempt.send, src/replay.Replay.move_by
  only src/mission may use src/attempt.Attempt.new, src/attempt.Attempt.after_hop
  only src/app, src/replay may use src/attempt.Attempt.tick
  only src/replay may use src/attempt.Attempt.recording
  // Nor may one make up a report or a command.
  only src/attempt may use src/control.Control.new, src/control.Control.tick
  only src/attempt may use src/control.Control.receive, src/control.Control.send
  only src/events may use src/control.Control.a_second_later
