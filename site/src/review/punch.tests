import ../film/scenes { Scene }
import ./tape { Slip }

// The Stranger is 31,760 ms long. Its passages 0, 2 and 6 run from 1200 to 10,200, from 15,000 to
// 17,400, and from 26,640 to 29,760.
fn punched(index: Int, taps: [Int], presses: [Int], slip: Slip = 0) -> Punch {
  reel = Scene.stranger.reel()
  var punch = Punch(Tape { recorded: Track(taps), slip }, reel, reel.passages[index])
  for press in presses { _ = punch.press(press) }

  punch
}

test "a stretch has its first millisecond and not its last, for old clops and presses alike" {
  edges = [14_879, 14_880, 17_279, 17_280]
  expect punched(2, edges, []).tape().recorded.taps == [14_879, 17_280]
  expect punched(2, [], edges).tape().recorded.taps == [14_880, 17_279]
}

test "the slip decides which old clops and which presses are in the stretch" {
  edges = [15_079, 15_080, 17_479, 17_480]
  expect punched(2, edges, [], slip: -200).tape().track(31_760).taps == [14_879, 17_280]
  expect punched(2, [], edges, slip: -200).tape().track(31_760).taps == [14_880, 17_279]
}

test "the first and last stretches take in clops that have slipped off the film" {
  expect punched(0, [50, 31_700], [], slip: -300).tape().recorded.taps == [31_700]
  expect punched(6, [50, 31_700], [], slip: 300).tape().recorded.taps == [50]
}

test "only a press during the film is recorded, wherever the slip then puts it" {
  slip: Slip = each(-300, 0, 300)
  expect punched(0, [], [-1, 0], slip: slip).tape().recorded.taps == [0]
  expect punched(6, [], [31_760, 31_761], slip: slip).tape().recorded.taps == [31_760]
}

test "the guide is the old clops before the stretch, and the listener hears the new ones after it" {
  punch = punched(2, [100, 14_000, 16_000, 20_000], [13_000, 15_500, 19_000], slip: 10)
  expect punch.guide().taps == [110, 14_010]
  expect punch.heard().taps == [110, 14_010, 15_510]
  expect punch.tape().track(31_760).taps == [110, 14_010, 15_510, 20_010]
}
