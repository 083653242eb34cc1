import ./samples { even_course, gate }
import ./turns { GateTurn }

fn losing(lost: Int) -> Entry {
  :turn(GateTurn { onset: none, from: 0, to: 0, skid: 7, lost })
}

fn with_gates(count: Int) -> Course {
  even_course(100, 20.0, List.filled_by(count, i => gate(20, i + 1, :left)))
}

test "the sheet takes the aimer's largest losses, and the earlier gate wins a tie" {
  aimer = [10, 30, 10, 20, 10, 40, 10, 11].map(lost => losing(lost))
  planner = [0, 0, 0, 0, 99, 0, 99, 0].map(lost => losing(lost))
  expect most_telling(planner, aimer).sorted() == [0, 1, 2, 3, 5, 7]
}

test "either skier's miss comes before any loss, but the gates after it don't" {
  aimer = List.filled_by(6, i => losing(10 + i)) + [Entry.missed, :after_miss, :after_miss]
  planner = List.filled(8, losing(0)) + [Entry.missed]
  expect most_telling(planner, aimer).sorted() == [2, 3, 4, 5, 6, 8]
}

test "a gate with no figure ties with one that lost nothing" {
  aimer: List<Entry> = [losing(0), :same(0), :same(0), losing(0), :same(3), losing(0), losing(1)]
  expect most_telling(aimer, aimer).sorted() == [0, 1, 2, 3, 4, 6]
}

test "the coach can pick one to six gates" {
  expect parse_gates(with_gates(9), "9,3,4") == [8, 2, 3]
  expect parse_gates(with_gates(9), "1") == [0]
  expect parse_gates(with_gates(9), "1,2,3,4,5,6") == [0, 1, 2, 3, 4, 5]
}

test "any other list is refused" {
  list = each(
    "",
    ",",
    "1,",
    ",1",
    "1,,2",
    "0",
    "10",
    "-1",
    "+1",
    "1.0",
    "1 2",
    "1, 2",
    "1-3",
    "one",
    "2,3,2",
    "2,02",
    "1,2,3,4,5,6,7",
    "99999999999999999999999",
  )
  expect parse_gates(with_gates(9), list) is none
}

expect [0, 7, -7, -10, 1234].map(tenths => in_tenths(tenths))
  == ["0.0", "0.7", "-0.7", "-1.0", "123.4"]

test "the table has words for a gate with no turn, and keeps large figures apart" {
  lesson = Lesson {
    planner: [losing(123_456), :same(0), losing(0)],
    aimer: [losing(5), :missed, :after_miss],
    gates: [0, 2],
  }

  expect write(with_gates(3), lesson) == """

                                        Planner                             Aimer
                above    out  early  skid  lost   above    out  early  skid  lost
    Gate 1          -      -      -     7 12345.6       -      -      -     7   0.5
    Gate 2       same      -      -     -     -  missed      -      -     -     -
    Gate 3          -      -      -     7   0.0       -      -      -     -     -

    Gates on the sheet: 1, 3

    """
}
