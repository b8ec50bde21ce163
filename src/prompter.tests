import ./samples { line, sheet_with }

const script: List<Mark> = sheet_with([]).script

// Returns none if the script has no such line.
fn Prompter.speak(edit self, marks: [Mark], number: u32, now_ms: Millis) -> Progress? {
  @hear_line(marks, try find_line(marks, number), now_ms)
}

// Takes each line's number, and the second at which it's spoken.
fn after_lines(lines: [(u32, u32)]) -> Prompter {
  var prompter = Prompter.new(script)
  for (number, second) in lines { _ = prompter.speak(script, number, second * 1000) }
  prompter
}

test "lines move the place forward, and never back" {
  var prompter = Prompter.new(script)
  expect prompter.speak(script, 1, 0) == :advanced
  expect prompter.speak(script, 3, 0) == :skipped_ahead
  expect prompter.speak(script, each(2, 3), 0) == :ignored
  expect prompter.speak(script, each(0, 13), 0) is none
  expect prompter.place() == line(3)
}

test "beats count only where the script has them" {
  var prompter = after_lines([(3, 30)])
  expect prompter.hear_beat(script, 31_000) == :ignored
  _ = prompter.speak(script, 4, 40_000)
  for _ in 0..2 { expect prompter.hear_beat(script, 42_000) == :advanced }
  expect prompter.hear_beat(script, 43_000) == :ignored
  expect prompter.place() == Point { line: 4, beat: 2 }
  expect prompter.speak(script, 5, 50_000) == :advanced

  var at_end = after_lines([(12, 120)])
  expect at_end.hear_beat(script, 121_000) == :ignored
}

test "a line skips the beats that never came" {
  var prompter = after_lines([(4, 40)])
  expect prompter.speak(script, 5, 45_000) == :skipped_ahead
  expect prompter.pace() == 50
}

test "one quick line changes the pace, but it takes two slow ones" {
  expect after_lines([(1, 10), (2, 15)]).pace() == 50
  expect after_lines([(1, 10), (2, 30)]).pace() == 100
  expect after_lines([(1, 10), (2, 30), (3, 50)]).pace() == 200
}

test "the pace has limits" {
  expect after_lines([(1, 10), (2, 10)]).pace() == 25
  expect after_lines([(1, 10), (2, 1000), (3, 2000)]).pace() == 400
}

test "an early start, a skip and lines planned together say nothing about the pace" {
  expect after_lines([(1, 1)]).pace() == 100
  expect after_lines([(1, 10), (9, 20)]).pace() == 100

  together = [Mark { point: line(1), planned_ms: 0 }, Mark { point: line(2), planned_ms: 0 }]
  var prompter = Prompter.new(together)
  for mark in together { _ = prompter.speak(together, mark.point.line, 0) }
  expect prompter.pace() == 100
}

test "the estimate counts down at the actors' pace, and waits for a late line" {
  prompter = after_lines([(1, 10), (2, 15)])
  expect prompter.ms_until(script, 60_000, 15_000) == 20_000
  expect prompter.ms_until(script, 60_000, 18_000) == 17_000
  expect prompter.ms_until(script, 60_000, each(20_000, 900_000)) == 15_000
}

test "the estimate is the sooner of those from the last line and the last beat" {
  var prompter = after_lines([(3, 35), (4, 40)])
  expect prompter.ms_until(script, 60_000, 40_000) == 10_000

  // At this pace the beats are due at 41 and 42 seconds. The first is early, and the second late.
  _ = prompter.hear_beat(script, 40_200)
  expect prompter.ms_until(script, 60_000, 43_000) == 6200
  expect prompter.ms_until(script, 60_000, each(44_200, 900_000)) == 5000
  _ = prompter.hear_beat(script, 43_000)
  expect prompter.ms_until(script, 60_000, 43_000) == 7000
  expect prompter.ms_until(script, 60_000, each(45_000, 900_000)) == 5000
}

test "the countdown doesn't wait for beats before the first line, or after the last" {
  points = [
    Point { line: 0, beat: 1 },
    line(1),
    Point { line: 1, beat: 1 },
    Point { line: 1, beat: 2 },
  ]
  marks = List.filled_by(4, index => Mark { point: points[index], planned_ms: u32(index * 30_000) })
  var prompter = Prompter.new(marks)
  expect prompter.ms_until(marks, 30_000, 20_000) == 10_000
  expect prompter.ms_until(marks, 90_000, each(30_000, 100_000)) == 60_000
  _ = prompter.speak(marks, 1, 100_000)
  expect prompter.ms_until(marks, 90_000, 150_000) == 10_000
}

test "a take begins just before its line, which is overdue until it's spoken" {
  var prompter = Prompter.new(script, 5, 3000)
  expect prompter.place() == Point { line: 4, beat: 2 }
  expect prompter.ms_until(script, 70_000, each(3000, 900_000)) == 20_000
  expect prompter.hear_beat(script, 900_000) == :ignored
  expect prompter.speak(script, 4, 900_000) == :ignored
  for _ in 0..3 { expect prompter.hear_beat(script, 900_000) == :ignored }
  expect prompter.speak(script, 5, 900_000) == :advanced
  expect prompter.ms_until(script, 70_000, 904_000) == 16_000
}

test "a take's pace is measured from its first line on" {
  number: u32 = each(1, 3)
  var prompter = Prompter.new(script, number, 90_000)
  expect prompter.speak(script, number, 91_000) == :advanced and prompter.pace() == 100
  expect prompter.speak(script, number + 1, 96_000) == :advanced and prompter.pace() == 50
}

test "a take from the top counts planned times from its start" {
  prompter = Prompter.new(script, 0, 90_000)
  expect prompter.place() == top
  expect prompter.ms_until(script, 30_000, 94_000) == 26_000
  expect prompter.ms_until(script, 30_000, each(100_000, 900_000)) == 20_000
}
