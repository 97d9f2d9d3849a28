import ./helpers { finding_of }

// Runs a plan over units written as "." for conforming, "x" for a defect and "?" for lost. Returns
// a letter for each unit: the first of its mode, in upper case if it's selected.
fn modes(plan: Plan, units: Str, seed: Seed = 7) -> Text {
  var run = Run(plan, seed, 1), letters = ""
  for unit in units.bytes {
    letter = run.mode.name[..1]
    letters.add(if run.selects(run.next) { letter.upper_ascii() } else { letter })
    run = run.after(finding_of(unit))
  }

  letters
}

// With one in one, sampling selects every unit, so these examples don't depend on the draw.
const every_unit = Plan { clearance: 3, one_in: 1, watch_run: 2 }

test "a defect during full inspection starts the count again" {
  expect modes(every_unit, ".....") == "FFFSS"
  expect modes(every_unit, "..x....") == "FFFFFFS"
}

test "a second defect reverts on the last unit of the watch run, and not after it" {
  expect modes(every_unit, "...xx.") == "FFFSWF"
  expect modes(every_unit, "...x.x....") == "FFFSWWFFFS"
  expect modes(every_unit, "...x..x...") == "FFFSWWSWWS"
}

test "a lost unit doesn't clear the line, and the count starts again after it" {
  expect modes(every_unit, "????") == "FFFF"
  expect modes(every_unit, "..?....") == "FFFFFFS"
}

test "a lost unit doesn't start a watch run, revert one or use one up" {
  expect modes(every_unit, "...??.") == "FFFSSS"
  expect modes(every_unit, "...x???...") == "FFFSWWWWWS"
  expect modes(every_unit, "...x.?..") == "FFFSWWWS"
  expect modes(every_unit, "...x.?x.") == "FFFSWWWF"
}

test "a seed's choices stay the same from one release to the next" {
  plan = Plan { clearance: 1, one_in: 4, watch_run: 1 }
  expect modes(plan, ".".repeat(21)) == "FssSssSssSsssssSssSss"
  expect modes(plan, ".".repeat(21), seed: 8) != modes(plan, ".".repeat(21))
}

test "each place in a block is selected about as often as the others" {
  letters = modes(Plan { clearance: 1, one_in: 5, watch_run: 1 }, ".".repeat(25_001))
  for place in 0..5 {
    expect 900 <= letters.bytes[1..].chunks(5).list().count(block => block[place] == 'S') <= 1_100
  }
}

type Small = Int where 1 <= it <= 4

// A drawn unit is one of these, so most conform.
const marks = "x...?"
type Quality = Int where 0 <= it < marks.size

// This reads the spec's rules off the list of units, a stretch between two switches at a time. It
// takes only the choice within a block from the code.
test "a run follows the spec" (
  clearance: Small,
  one_in: Small,
  watch_run: Small,
  seed: Seed,
  qualities: [Quality; 60],
) {
  units = qualities.map(quality => marks[quality..quality + 1]).join("")
  letters = modes(Plan { clearance, one_in, watch_run }, units, seed)

  var at = 0
  while at < units.size {
    cleared = units[at..].find_bytes(".".repeat(clearance))
    sampling_from = if cleared is some(offset) { at + offset + clearance } else { units.size }
    expect letters[at..sampling_from] == "F".repeat(sampling_from - at)

    var inspected = List<u8>()
    at = sampling_from
    while at < units.size {
      is_watched = inspected.last_items(watch_run).has('x')
      expect letters[at].lower_ascii() == if is_watched { 'w' } else { 's' }
      if (at - sampling_from) % one_in == 0 and at + one_in <= units.size {
        block = letters[at..at + one_in]
        expect block.cut('F').0.bytes.count(letter => letter is 'S' | 'W') == 1
      }

      if letters[at] is 'S' | 'W' and units[at] != '?' { inspected.push(units[at]) }
      is_second_defect = letters[at] == 'W' and units[at] == 'x'
      at += 1
      if is_second_defect { break }
    }
  }
}

// The quickest way to a switch is good units during full inspection, and defects after it.
test "a decision is foreseen unless the results before it could switch the line" (
  clearance: Small,
  one_in: Small,
  watch_run: Small,
  seed: Seed,
  qualities: [Quality; 30],
) {
  var run = Run(Plan { clearance, one_in, watch_run }, seed, 1)
  for quality in qualities {
    var quickest = run, has_switched = false
    for position in run.next..run.next + 15 {
      expect (run.foresee(position) is none) == has_switched
      quickest = quickest.after(if run.mode is :full { :conforming } else { :defect })
      if (quickest.mode is :full) != (run.mode is :full) { has_switched = true }
    }

    run = run.after(finding_of(marks[quality]))
  }
}
