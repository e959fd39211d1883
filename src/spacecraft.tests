import ./samples { mission_with, period }

const play = Command.play(Span(8, 12), period(1000, 10, 1), 2)

test "each packet leaves one light time before its slot ends" {
  mission = mission_with([])
  var craft = Spacecraft(mission)
  sent = craft.obey(play)
  expect sent.map(transmission => transmission.sent) == [530, 540, 550, 560]
  expect packets.intact_packet(sent[3].frame) == recorded_packet(mission.recorder, 11)
}

test "the slots of an erased block stay silent" {
  var craft = Spacecraft(mission_with([]))
  expect craft.obey(:erase([0])).is_empty()
  expect craft.obey(play).map(transmission => transmission.sent) == [550, 560]
}
