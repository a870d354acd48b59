// These tests run the real main on a simulated machine. They're grouped by subject, and a helper
// that only one group uses is in that group.
import crc
import server/scenarios {
  CommandResult, check_all_or_nothing, check_concurrent, read_file_bytes, run_command, write_file,
}
import ./model { Query, SmallSizes, Toolroom }

// The last best stack with no 500 in it is 4 x 400 + 1 x 75, which makes 1675.
const room_summary =
  "sizes: 500 400 75 50\nstep: 25\nrepeats from: 1700\nchoices: 68, of 3 bits each\n"

// Runs a test's commands on a machine that has the table `room`.
fn with_room(scene: fn()) {
  scenarios.run(main, autostart: false, () => {
    expect run_command("compile 50 75 400 500 --out room") == CommandResult { stdout: room_summary }
    scene()
  })
}

fn stopped(message: Str) -> CommandResult {
  CommandResult { exit_code: 2, stderr: "shims: {message}\n" }
}

// ---- Compiling ----

test "show describes the table that was saved" with scenarios {
  with_room(() => {
    expect run_command("show room") == CommandResult { stdout: room_summary }
  })
}

test "compile replaces a table, and the new one answers far past its repeat point" with scenarios {
  with_room(() => {
    expect run_command("compile 3 5 7 100 --out room") == CommandResult {
      stdout: "sizes: 100 7 5 3\nstep: 1\nrepeats from: 105\nchoices: 105, of 3 bits each\n",
    }

    expect run_command("query room 10 100010 4 104 100004") == CommandResult {
      exit_code: 1,
      stdout: """
        10: 2 pieces, 1 x 7 + 1 x 3
        100010: 1002 pieces, 1000 x 100 + 1 x 7 + 1 x 3
        4: impossible, nearest are 3 and 5
        104: 16 pieces, 14 x 7 + 2 x 3
        100004: 1015 pieces, 999 x 100 + 14 x 7 + 2 x 3

        """,
    }
  })
}

test "the order of the sizes and their repeats don't matter" with scenarios {
  with_room(() => {
    expect run_command("compile 400 50 500 75 50 -o other")
      == CommandResult { stdout: room_summary }
    expect read_file_bytes("other") == read_file_bytes("room")
  })
}

test "a bad size leaves the old table alone" with scenarios {
  with_room(() => {
    for sizes in ["", "0", "50 0", "50 -5", "12.5", "thin", "1000000001"] {
      refused = run_command("compile {sizes} --out room")
      expect refused.exit_code == 2 and refused.stdout == ""
    }

    expect run_command("show room").stdout == room_summary
  })
}

// With any thicker size that shares no factor, one of these breaks a limit.
type ManySteps = Int where 31_623 <= it <= 50_000
type Step = Int where 1 <= it <= 40

// For a pair, the last best stack with no thick plate has one less thin shim than that has steps.
test "a pair that breaks a limit is told its number, and changes no file" (
  thin: ManySteps,
  step: Step,
) with scenarios {
  with_room(() => {
    saved = read_file_bytes("room")
    for thick in [thin + 1, 2 * thin - 1, 400 * thin + 1] {
      message = if thick > 10_000_000 {
        "the thickest size is {thick} steps, and the limit is 10000000"
      } else {
        "these sizes need {(thick - 1) * thin + 1} choices, and the limit is 1000000000"
      }

      for out in ["room", "new"] {
        expect run_command("compile {thin * step} {thick * step} --out {out}") == stopped(message)
      }
    }

    expect read_file_bytes("room") == saved and read_file_bytes("new") is none
  })
}

// ---- Exact queries ----

test "a query prints each stack, thickest layer first" with scenarios {
  with_room(() => {
    expect run_command("query room 800 1725 75 0 00500") == CommandResult {
      stdout: """
        800: 2 pieces, 2 x 400
        1725: 6 pieces, 3 x 500 + 3 x 75
        75: 1 piece, 1 x 75
        0: 0 pieces
        500: 1 piece, 1 x 500

        """,
    }
  })
}

test "an impossible thickness exits with 1, after the others are answered" with scenarios {
  with_room(() => {
    expect run_command("query room 25 810 50") == CommandResult {
      exit_code: 1,
      stdout: """
        25: impossible, nearest are 0 and 50
        810: impossible, nearest are 800 and 825
        50: 1 piece, 1 x 50

        """,
    }
  })
}

test "a thickness may have any number of digits" with scenarios {
  zeros = "0".repeat(6000)
  with_room(() => {
    expect run_command("query room 5{zeros}800")
      == CommandResult { stdout: "5{zeros}800: 1{zeros}2 pieces, 1{zeros}0 x 500 + 2 x 400\n" }
  })
}

test "standard input is read only if there are no operands" with scenarios {
  with_room(() => {
    expect run_command("query room", input: "50\r\n\n 400\t800") == CommandResult {
      stdout: "50: 1 piece, 1 x 50\n400: 1 piece, 1 x 400\n800: 2 pieces, 2 x 400\n",
    }

    expect run_command("query room", input: "50\r\n\r\n  0.4mm\t790+10-0\r\n0") == CommandResult {
      stdout: """
        50: 1 piece, 1 x 50
        0.4mm: 1 piece, 1 x 400
        790: 2 pieces, 2 x 400, makes 800, 10 over
        0: 0 pieces

        """,
    }

    expect run_command("query room 50", input: "400").stdout == "50: 1 piece, 1 x 50\n"
    expect run_command("query room") == CommandResult {}
  })
}

// ---- Tolerances ----

test "--within gives each thickness the best stack in its range" with scenarios {
  with_room(() => {
    expect run_command("query room --within 25 810 800 775 1725 25 26") == CommandResult {
      stdout: """
        810: 2 pieces, 2 x 400, makes 800, 10 under
        800: 2 pieces, 2 x 400
        775: 2 pieces, 2 x 400, makes 800, 25 over
        1725: 4 pieces, 1 x 500 + 3 x 400, makes 1700, 25 under
        25: 0 pieces, makes 0, 25 under
        26: 1 piece, 1 x 50, makes 50, 24 over

        """,
    }
  })
}

test "--under and --over win over --within, and an option's last value counts" with scenarios {
  options = each(
    "--within 9 --over 14",
    "--over 14 --within 9",
    "--under 9 --within 14",
    "--within 500 --under=009 --over 14",
    "--over 1 --under 9 --over 14",
  )
  with_room(() => {
    expect run_command("query room {options} 809 810 811 30") == CommandResult {
      exit_code: 1,
      stdout: """
        809: 2 pieces, 2 x 400, makes 800, 9 under
        810: impossible from 801 to 824, nearest are 800 and 825
        811: 6 pieces, 1 x 500 + 3 x 75 + 2 x 50, makes 825, 14 over
        30: impossible from 21 to 44, nearest are 0 and 50

        """,
    }
  })
}

test "with both sides 0, the lines are those of an exact query" with scenarios {
  options = each("--within 0", "--under 0", "--within 25 --under 0 --over 00")
  with_room(() => {
    expect run_command("query room 0 775 810 {options}") == run_command("query room 0 775 810")
  })
}

test "a thickness's own tolerance replaces the options, for it alone" with scenarios {
  input = "425 375\n450+50-50 460+60-60\n810+0-0\n775+25-0\n"
  with_room(() => {
    expect run_command("query room --under 25", input: input) == CommandResult {
      exit_code: 1,
      stdout: """
        425: 1 piece, 1 x 400, makes 400, 25 under
        375: 5 pieces, 5 x 75
        450: 1 piece, 1 x 400, makes 400, 50 under
        460: 1 piece, 1 x 500, makes 500, 40 over
        810: impossible, nearest are 800 and 825
        775: 2 pieces, 2 x 400, makes 800, 25 over

        """,
    }

    expect run_command("query room --under 25 425+0-0 425").stdout
      == "425: 6 pieces, 5 x 75 + 1 x 50\n425: 1 piece, 1 x 400, makes 400, 25 under\n"
  })
}

test "a tolerance may have any number of digits" with scenarios {
  base = "10000000000000000000"
  wide = "1000000000000000000000000000000"
  plates = "20000000000000000000"
  over = "{plates}4 pieces, {plates}1 x 500 + 3 x 400, makes {base}1700, 25 over"
  words = "{base}1675+30-80 {base}1675+{wide}-0 {base}1675+0-{base}0400 {base}0010+5-5 7+0-{wide}"
  with_room(() => {
    expect run_command("query room {words}") == CommandResult {
      exit_code: 1,
      stdout: """
        {base}1675: {over}
        {base}1675: {over}
        {base}1675: 3 pieces, 3 x 500, makes 1500, {base}0175 under
        {base}0010: impossible from {base}0005 to {base}0015, nearest are {base}0000 and {base}0025
        7: 0 pieces, makes 0, 7 under

        """,
    }
  })
}

// ---- Millimeters and inches ----

test "a thickness with a unit begins its line as it was written" with scenarios {
  with_room(() => {
    expect run_command("query room 0.8mm 2mm .125in 1in 0.810mm 0800 00.80mm 0mm")
      == CommandResult {
        exit_code: 1,
        stdout: """
          0.8mm: 2 pieces, 2 x 400
          2mm: 4 pieces, 4 x 500
          .125in: 8 pieces, 3 x 500 + 4 x 400 + 1 x 75
          1in: 51 pieces, 50 x 500 + 1 x 400
          0.810mm: impossible, nearest are 800 and 825
          800: 2 pieces, 2 x 400
          00.80mm: 2 pieces, 2 x 400
          0mm: 0 pieces

          """,
      }
  })
}

test "a plain thickness is printed in microns, even if an option has finer digits" with scenarios {
  options = "--within 500 --within .0005in"
  with_room(() => {
    expect run_command("query room {options} 0812 813 25 10 .0625mm .0626mm") == CommandResult {
      exit_code: 1,
      stdout: """
        812: 2 pieces, 2 x 400, makes 800, 12 under
        813: 6 pieces, 1 x 500 + 3 x 75 + 2 x 50, makes 825, 12 over
        25: impossible from 13 to 37, nearest are 0 and 50
        10: 0 pieces, makes 0, 10 under
        .0625mm: 1 piece, 1 x 50, makes 50, 13 under
        .0626mm: 1 piece, 1 x 75, makes 75, 12 over

        """,
    }
  })
}

test "each option has its own unit, whatever the thickness has" with scenarios {
  input = "0.81+0.02-0.01mm\n0.81+0.014-0.009mm\n700\n0.41mm\n.06+.005-.01in\n810+0-0\n"
  with_room(() => {
    expect run_command("query room --within 0.01mm --over .005in", input: input) == CommandResult {
      exit_code: 1,
      stdout: """
        0.81mm: 2 pieces, 2 x 400, makes 800, 10 under
        0.81mm: impossible from 801 to 824, nearest are 800 and 825
        700: 2 pieces, 2 x 400, makes 800, 100 over
        0.41mm: 1 piece, 1 x 400, makes 400, 10 under
        .06in: 3 pieces, 3 x 500, makes 1500, 24 under
        810: impossible, nearest are 800 and 825

        """,
    }

    // That's 9.906 microns, which doesn't reach 800.
    expect run_command("query room --under .00039in 810").stdout
      == "810: impossible from 801 to 810, nearest are 800 and 825\n"
  })
}

test "how far off a stack is goes to the nearest micron, with a half going up" with scenarios {
  with_room(() => {
    expect run_command("query room --within 25 0.8mm 0.032in .0195in .0310in") == CommandResult {
      stdout: """
        0.8mm: 2 pieces, 2 x 400
        0.032in: 2 pieces, 2 x 400, makes 800, 13 under
        .0195in: 1 piece, 1 x 500, makes 500, 5 over
        .0310in: 2 pieces, 2 x 400, makes 800, 13 over

        """,
    }

    expect run_command("query room --within 25 .8125mm .7875mm .8004mm .7996mm") == CommandResult {
      stdout: """
        .8125mm: 2 pieces, 2 x 400, makes 800, 13 under
        .7875mm: 2 pieces, 2 x 400, makes 800, 13 over
        .8004mm: 2 pieces, 2 x 400, makes 800, 0 under
        .7996mm: 2 pieces, 2 x 400, makes 800, 0 over

        """,
    }
  })
}

test "rounding never lets in a stack from outside the range" with scenarios {
  with_room(() => {
    expect run_command("query room .8004mm .81+.0145-.0096mm .8002+.0001-.0001mm")
      == CommandResult {
        exit_code: 1,
        stdout: """
          .8004mm: impossible, nearest are 800 and 825
          .81mm: impossible from 801 to 824, nearest are 800 and 825
          .8002mm: impossible, nearest are 800 and 825

          """,
      }
  })
}

test "an impossible range is shown from its first whole micron to its last" with scenarios {
  big = "100000000000000000000"
  nearest = "nearest are {big}000 and {big}025"
  options = "--under 0.0001mm --over 0.0146mm"
  with_room(() => {
    expect run_command("query room --within .0002in 0.013in 0.032in .0315in .001in")
      == CommandResult {
        exit_code: 1,
        stdout: """
          0.013in: impossible from 326 to 335, nearest are 325 and 350
          0.032in: impossible from 808 to 817, nearest are 800 and 825
          .0315in: 2 pieces, 2 x 400, makes 800, 0 under
          .001in: impossible from 21 to 30, nearest are 0 and 50

          """,
      }

    expect run_command("query room {options} 810 811 {big}010 {big}.0002mm") == CommandResult {
      exit_code: 1,
      stdout: """
        810: impossible from 810 to 824, nearest are 800 and 825
        811: 6 pieces, 1 x 500 + 3 x 75 + 2 x 50, makes 825, 14 over
        {big}010: impossible from {big}010 to {big}024, {nearest}
        {big}.0002mm: impossible from {big}001 to {big}014, {nearest}

        """,
    }
  })
}

test "a range with one whole micron shows it twice, and one with none has no ends" with scenarios {
  input = """
    .81+.0146-.0096mm
    .8004+0-.0001mm
    .81+.0001-.0001mm
    .8105+.0004-.0004mm
    .8105+.0005-.0004mm
    0.81+0.014-0.009mm
    810+0-0
    0.032in
    """
  with_room(() => {
    expect run_command("query room", input: input) == CommandResult {
      exit_code: 1,
      stdout: """
        .81mm: impossible from 801 to 824, nearest are 800 and 825
        .8004mm: impossible, nearest are 800 and 825
        .81mm: impossible from 810 to 810, nearest are 800 and 825
        .8105mm: impossible, nearest are 800 and 825
        .8105mm: impossible from 811 to 811, nearest are 800 and 825
        0.81mm: impossible from 801 to 824, nearest are 800 and 825
        810: impossible, nearest are 800 and 825
        0.032in: impossible, nearest are 800 and 825

        """,
    }
  })
}

test "a number with a unit may have any number of digits" with scenarios {
  zeros = "00000000000000000"
  words = "1{zeros}001.675mm 1{zeros}0000.125in 0.8{zeros}00000000000mm 1.275+1000000000-0mm"
  with_room(() => {
    expect run_command("query room {words}") == CommandResult {
      stdout: """
        1{zeros}001.675mm: 2{zeros}005 pieces, 2{zeros}000 x 500 + 4 x 400 + 1 x 75
        1{zeros}0000.125in: 508{zeros}008 pieces, 508{zeros}003 x 500 + 4 x 400 + 1 x 75
        0.8{zeros}00000000000mm: 2 pieces, 2 x 400
        1.275mm: 3 pieces, 1 x 500 + 2 x 400, makes 1300, 25 over

        """,
    }
  })
}

// ---- Bad words ----

fn bad_thickness(word: Str) -> CommandResult {
  stopped("\"{word}\" isn't a thickness, such as 800, 0.8mm, .032in or 800+5-10")
}

fn bad_tolerance(word: Str) -> CommandResult {
  stopped("\"{word}\" isn't a tolerance, such as 25, 0.02mm or .001in")
}

test "a query stops at a word that isn't a thickness" with scenarios {
  with_room(() => {
    for word in ["-50", "+50", "12.5", "1,000", "5cm", "0.8MM", "1/8in", "800+5", "mm"] {
      expect run_command("query room", input: "50 {word} 75")
        == CommandResult { ..bad_thickness(word), stdout: "50: 1 piece, 1 x 50\n" }
    }

    expect run_command("query room ''") == bad_thickness("")
  })
}

test "a query stops at a tolerance that isn't a plus part and then a minus part" with scenarios {
  word = each(
    "800+5",
    "800-810",
    "800-10+5",
    "800+-5",
    "800+5-",
    "+5-10",
    "800+5-10-1",
    "800+5+1-10",
    "800+2.5-1",
  )
  with_room(() => {
    expect run_command("query room 790+10-0 {word} 500") == CommandResult {
      ..bad_thickness(word),
      stdout: "790: 2 pieces, 2 x 400, makes 800, 10 over\n",
    }
  })
}

test "a query stops at a word whose unit or point is out of place" with scenarios {
  word = each(
    "0.8",
    "5.mm",
    "0.8MM",
    "mm",
    "0.8mm+5-10",
    "0.8mm+5-10mm",
    "0.8+5mm-10mm",
    "0.8+0.1mm",
    "0.8+1.-1mm",
    "0.8+1-mm",
    "+1-1mm",
  )
  with_room(() => {
    expect run_command("query room 0.5mm 1mm {word} 0.4mm") == CommandResult {
      ..bad_thickness(word),
      stdout: "0.5mm: 1 piece, 1 x 500\n1mm: 2 pieces, 2 x 500\n",
    }
  })
}

test "an option's bad value is quoted before any answer, even if it's overridden" with scenarios {
  option = each("--under", "--over", "--within")
  with_room(() => {
    for value in ["2.5", "-5", "+5", "", "-x", "5+1-1", "0.01MM", "5.mm", "in", "5+1-1mm"] {
      refusal = bad_tolerance(value)
      expect run_command("query room 800 {option} '{value}'") == refusal
      expect run_command("query room {option} '{value}'") == refusal
      expect run_command("query room 800 {option}={value} --within 1 --under 1 --over 1") == refusal
    }
  })
}

// What words are made of, whether they're good or mistyped.
table Scrap | text: Str {
  digits    | "80"
  decimals  | ".5"
  point     | "."
  plus      | "+5"
  minus     | "-10"
  mm        | "mm"
  inch      | "in"
  capitals  | "MM"
  fraction  | "/8"
}

type Scraps = List<Scrap> where 1 <= it.size <= 4
type Place = operand | input | under | over | within

fn query_with(word: Str, place: Place) -> CommandResult {
  match place {
    :operand => run_command("query room -- {word}")
    :input => run_command("query room", input: word)
    else => run_command("query room 800 --{place.name}={word}")
  }
}

test "a refusal shows each form that's taken in the word's place, and no other" (scraps: Scraps)
    with scenarios {
  word = scraps.map(scrap => scrap.text).join("")
  with_room(
    () => for place in Place.all {
      refusal = query_with(word, place)
      if refusal.exit_code != 2 { continue }
      (complaint, advice) = refusal.stderr.trim_end().cut_text(", such as ")
      listed = (advice else "").replace(" or ", ", ")
      examples = listed.split_text(", ").list()
      expect complaint.contains("\"{word}\"")
      for example in examples { expect query_with(example, place).stderr == "" }

      expect examples.any(example => example.to_u64() is not none)
      for unit in lengths.Unit.all {
        expect examples.any(example => example.ends_with(unit.suffix))
      }

      expect examples.any(example => example.contains("+")) == (place is :operand | :input)
    }
  )
}

// ---- The whole output, against the model ----

type SmallThickness = Int where 0 <= it <= 3000
type Side = Int where 0 <= it <= 200

// Compiles the sizes and queries the words, and expects the model's summary and these lines.
fn expect_output(given: SmallSizes, room: Toolroom, options: Str, words: [Text], lines: [Text]) {
  scenarios.run(main, autostart: false, () => {
    expect run_command("compile {given.map(size => "{size}").join(" ")} --out table")
      == CommandResult { stdout: room.summary() }
    expect run_command("query table {options}", input: words.join("\n")) == CommandResult {
      exit_code: if lines.any(line => line.contains("impossible")) { 1 } else { 0 },
      stdout: lines.join(""),
    }
  })
}

test "the whole output matches the model's" (given: SmallSizes, asked: List<SmallThickness>)
    with scenarios {
  room = Toolroom(model.widened(given), 3200)
  words = asked.map(thickness => "{thickness}")
  lines = asked.map(thickness => room.line("{thickness}", Query { thickness }))
  expect_output(given, room, "", words, lines)
}

test "the whole output matches the model's, with a tolerance" (
  given: SmallSizes,
  asked: List<SmallThickness>,
  under: Side,
  over: Side,
) with scenarios {
  room = Toolroom(model.widened(given), 3400)
  words = asked.flat_map(thickness => ["{thickness}", "{thickness}+{under}-{over}"])
  lines = asked.flat_map(thickness => [
    room.line("{thickness}", Query { thickness, under, over }),
    room.line("{thickness}", Query { thickness, under: over, over: under }),
  ])
  expect_output(given, room, "--under {under} --over {over}", words, lines)
}

// These count ten-thousandths of an inch, each of which is 2.54 microns.
type InchThickness = Int where 0 <= it <= 1100
type InchSide = Int where 0 <= it <= 80

fn in_inches(count: Size) -> Text { ".{count.zero_pad(4)}" }

fn in_millimeters(count: Size) -> Text {
  "{count * 254 / 100_000}.{(count * 254 % 100_000).zero_pad(5)}"
}

test "the whole output matches the model's, whichever units the lengths are in" (
  given: SmallSizes,
  asked: List<InchThickness>,
  under: InchSide,
  over: InchSide,
) with scenarios {
  room = Toolroom(model.widened(given), 3400)
  var words = List<Text>(), lines = List<Text>()
  for count in asked {
    inches = in_inches(count)
    millimeters = in_millimeters(count)
    words.append([
      "{inches}in",
      "{inches}+{in_inches(over)}-{in_inches(under)}in",
      "{millimeters}mm",
      "{millimeters}+{in_millimeters(over)}-{in_millimeters(under)}mm",
    ])

    query = Query { thickness: count * 254, under: under * 254, over: over * 254, parts: 100 }
    lines.push(room.line("{inches}in", query).repeat(2))
    lines.push(room.line("{millimeters}mm", query).repeat(2))
  }

  options = "--under {in_inches(under)}in --over {in_millimeters(over)}mm"
  expect_output(given, room, options, words, lines)
}

// ---- Files that are missing, damaged or being saved ----

test "a file that can't be used is named" with scenarios {
  with_room(() => {
    write_file("notes", "50 75\n")
    write_file("torn", "SHIM and no more")
    expect run_command("show gone") == stopped("gone: no such file or folder")
    expect run_command("show notes") == stopped("notes: it isn't a shim table")
    expect run_command("show torn") == stopped("torn: it's damaged, so compile it again")
    expect run_command("query torn 800") == stopped("torn: it's damaged, so compile it again")
    expect run_command("compile 50 --out gone/room") == stopped("gone/room: no such file or folder")
  })
}

test "a query on a damaged table gives no answers" with scenarios {
  with_room(() => {
    saved = read_file_bytes("room") else panic("it was just compiled")
    for at in 4..saved.size {
      var file = copy saved
      file[at] ^= 1
      write_file("bent", file)
      expect run_command("query bent 800") == stopped("bent: it's damaged, so compile it again")
    }
  })
}

test "a query stops at a forged choice that leads nowhere" with scenarios {
  with_room(() => {
    // In steps, 75 becomes 100. So the choice for 75 is now a shim that's too thick.
    saved = read_file_bytes("room") else panic("it was just compiled")
    var file = saved[..saved.size - 4].replace([20, 16, 3, 2], [20, 16, 4, 2])
    file.put_le32(crc.crc32(0, file))
    write_file("forged", file)
    expect run_command("query forged 50 75 400") == CommandResult {
      ..stopped("forged: it's damaged, so compile it again"),
      stdout: "50: 1 piece, 1 x 50\n",
    }
  })
}

test "whatever fails, the table is the old one or the new one" with scenarios {
  with_room(() => check_all_or_nothing("compile 30 50 --out room", reads: ["show room"]))
}

test "two commands at once act as if one ran after the other" with scenarios {
  other = each("compile 7 9 --out room", "show room")
  with_room(() => check_concurrent(other, "compile 30 50 --out room", reads: ["show room"]))
}
