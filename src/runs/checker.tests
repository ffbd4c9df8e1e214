// Runs the program on a sensor, and checks its whole report against the plain model.
import big { Integer }
import server/scenarios { CommandResult, run_command }
import ../plain { Sensor }

fn file_of(sensor: Sensor) -> Text {
  var file = "# A drawn sensor\n"
  for power, given in sensor.constants { file.add("c{power} = {given}\n") }
  file
}

fn arguments_of(sensor: Sensor) -> Text {
  var arguments = "- --from {sensor.first} --to {sensor.last} --budget {sensor.budget}"
  if sensor.arithmetic != "exact" { arguments.add(" --arithmetic {sensor.arithmetic}") }
  if sensor.zero_below != "0" { arguments.add(" --zero-below {sensor.zero_below}") }
  arguments
}

pub fn run_on(sensor: Sensor) -> CommandResult {
  run_command(arguments_of(sensor), input: file_of(sensor))
}

pub fn expect_table(sensor: Sensor) {
  result = run_on(sensor)
  expect result.exit_code == 0 and result.stderr == ""
  (rows, some(summary)) = result.stdout.cut_text("\n\n") else panic("there's no summary")

  keyed_in = read_table(rows.lines(), sensor)
  expect sensor.keeps_budget(keyed_in) and sensor.keeps_terms(keyed_in)
  expect sensor.missed_cuts(keyed_in) == []
  expect sensor.shorter_by_hand(keyed_in) == []

  digits_given = sensor.constants.sum(text => plain.digits(text))
  digits_kept = keyed_in.sum(text => plain.digits(text))
  var expected = """
    Digits:       {digits_given} given, {digits_kept} kept
    Budget:       {sensor.budget} at every raw count from {sensor.first} to {sensor.last}
    Worst error:  {worst_text(summary.lines()[2], sensor, keyed_in)}

    """
  if sensor.arithmetic != "exact" {
    expected.add("Arithmetic:   {sensor.arithmetic}\n")
    expected.add("Untrimmed:    {worst_text(summary.lines()[4], sensor, sensor.constants)}\n")
  }

  expect summary == expected
}

// Checks each row of the table, and returns the constants that a user would key in.
pub fn read_table(rows: [Str], sensor: Sensor) -> List<Text> {
  expect rows[0].words().list() == ["constant", "term", "given", "digits", "trimmed", "digits"]
  expect rows.size == sensor.constants.size + 1
  List.filled_by(sensor.constants.size, power => {
    given = sensor.constants[power]
    cells = rows[power + 1].words().map(cell => "{cell}")
    kept = cells[4]
    expected_term = match power {
      0 => "1"
      1 => "x"
      else => "x^{power}"
    }

    expect cells
      == ["c{power}", expected_term, given, "{plain.digits(given)}", kept, "{plain.digits(kept)}"]
    expect kept.size <= given.size and plain.is_shorter_or_same(kept, given)
    kept
  })
}

// Checks the error that a line shows, and returns what the line should have after its label.
fn worst_text(line: Str, sensor: Sensor, keyed_in: [Text]) -> Text {
  (error, count) = sensor.worst(keyed_in)
  shown = line["Worst error:  ".size..].cut(' ').0
  expect is_shown_as(error, shown) and plain.value(shown) <= plain.value(sensor.budget)
  "{shown} at raw count {count}"
}

// Half a unit of the sixth digit is at most one part in 200,000. The extra part in 2^50 is for
// reading the shown text as a double.
fn is_shown_as(error: Integer, shown: Str) -> Bool {
  distance = plain.exactly(shown).sub(error).abs()
  distance.mul_int(200_000).compare(error.add(error.mul_int(200_000).shr(50))) <= 0
}
