// What `cover` does with several files of excuses.
import server/scenarios { CommandResult }
import ../main { refusal, run_tool }
import ./samples { fee_excuse, fee_tests, fees, fewer_fee_tests }

with scenarios

// A file of excuses, and what it's refused with after its name.
table Offer | problem: Str {
  good      | ""
  empty     | ""
  absent    | ": no such file or folder"
  not_text  | ": it isn't UTF-8 text"
  malformed | ":1: expected 'excuse'"
  cut_short | ":1: the file ends before this excuse does"
}

const offer_files: [(Str, [u8])] = [
  ("p", fees),
  ("t", "test \"wrong\"\npay(0, 0) == 1\n"),
  ("good", fee_excuse),
  ("empty", ""),
  ("not_text", [u8(0xff)]),
  ("malformed", "to any\n"),
  ("cut_short", "excuse fee \"why\"\nfrom global\n"),
]

test "files of excuses add up, and the first that's given has the reason" {
  later = """
    excuse fee "said again"
      from pay: fee = 0
      to pay: fee = fee - 400
    excuse fee "tested by hand"
      from pay: fee = 900
      to pay: return fee
    """
  expected = """
    excused fee: line 2 -> line 8: express can't be both 0 and not 0
    excused fee: line 4 -> line 10: tested by hand
    1 of 1 test passed, 6 of 8 pairs covered, 2 excused

    """
  printed = run_tool("cover p t --excuses z --excuses a", [
    ("p", fees),
    ("t", fewer_fee_tests),
    ("z", fee_excuse),
    ("a", later),
  ])
  expect printed == CommandResult { stdout: expected }
}

test "an unneeded excuse is named by its own file, as often as that's given" {
  expected = """
    excused fee: line 2 -> line 8: express can't be both 0 and not 0
    stale excuse at old:3: it names no pair
    needless excuse at new:1: tests cover it
    stale excuse at old:3: it names no pair
    1 of 1 test passed, 7 of 8 pairs covered, 1 excused

    """
  printed = run_tool("cover --excuses old p t --excuses empty --excuses new --excuses old", [
    ("p", fees),
    ("t", fee_tests),
    ("old", "# from last year\n\nexcuse tax \"gone\"\n  from global\n  to any\n"),
    ("empty", ""),
    ("new", "excuse fee \"by hand\"\n  from pay: fee = 900\n  to any\n{fee_excuse}"),
  ])
  expect printed == CommandResult { exit_code: 4, stdout: expected }
}

test "a file of excuses that's missing is refused, though a good one follows" {
  printed = run_tool("cover p t --excuses mislaid --excuses e", [
    ("p", fees),
    ("t", fee_tests),
    ("e", fee_excuse),
  ])
  expect printed == refusal("mislaid: no such file or folder")
}

test "an excuse can't run on into the next file" {
  lines = fee_excuse.lines()
  printed = run_tool("cover p t --excuses top --excuses rest", [
    ("p", fees),
    ("t", fee_tests),
    ("top", "{lines[0]}\n{lines[1]}\n"),
    ("rest", "{lines[2]}\n"),
  ])
  expect printed == refusal("top:1: the file ends before this excuse does")
}

test "the first bad file of excuses stops the run, wherever it's given" {
  given = [each(Offer.all), each(Offer.all), each(Offer.all)]
  options = given.map(offer => "--excuses {offer.name}").join(" ")
  printed = run_tool("cover p t {options}", offer_files)
  if given.first_where(offer => not offer.problem.is_empty()) is some(bad) {
    expect printed == refusal("{bad.name}{bad.problem}")
  } else {
    expect printed.exit_code == 3
  }

  // The tests' files are read before any of these.
  expect run_tool("cover {options} p mislaid", offer_files)
    == refusal("mislaid: no such file or folder")
}
