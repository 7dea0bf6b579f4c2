import server/scenarios { run_command }
import ./commands { both, rows, with_folders }
import ./probabilities { FourPlaces }
import ./sample_mail { mail }

fn bands_of(scored: [(Str, Bool)], width: Str) -> List<Band> {
  examples = scored.map(((score, is_spam)) => Example { score: scores.parse(score), is_spam })
  measure(examples, isotonic.fit(examples), scores.parse(width))
}

test "a band has its lower edge and not its upper one, on both sides of 0" {
  found = bands_of(
    [("0.3", true), ("0.399", true), ("0.299", true), ("-0.1", true), ("-0.01", true), ("0", true)],
    "0.1",
  )
  expect found.map(band => "{band.low}..{band.high}: {band.size}")
    == ["-0.1..0: 2", "0..0.1: 1", "0.2..0.3: 1", "0.3..0.4: 2"]
}

test "a band's observed rate can differ from its fitted one" {
  found = bands_of([("1", false), ("1.5", true), ("2", false), ("3", true)], "1")
  expect found.map(band => (band.spam, band.size, band.mean_fitted))
    == [(1, 2, 0.25), (0, 1, 0.5), (1, 1, 1.0)]
}

// One in 160 is 0.00625, which is half way between two printed values.
test "bands within one step all have that step's probability" {
  var scored: List<(Str, Bool)> = [("0", true)]
  for (score, size) in [("1", 6), ("2", 13), ("3", 40), ("4", 100)] {
    scored.grow_by(size, (score, false))
  }

  expect bands_of(scored, "1").map(band => band.mean_fitted.text()) == ["0.0063"; 5]
}

test "a band of whole steps has the same fitted rate as its observed one" {
  var scored = List.filled(29, ("1"[..], false))
  scored.extend([("2", true), ("2", false), ("2", false)])
  expect bands_of(scored, "10").map(band => band.mean_fitted.text()) == [probabilities.text(1, 32)]
}

type SmallScore = Int where -9 <= it <= 9
type SmallWidth = Int where 1 <= it <= 10

test "each example is in exactly one band, which has the right counts and mean" (
  drawn: List<(SmallScore, Bool)>,
  width: SmallWidth,
) {
  examples = drawn.map(((score, is_spam)) => Example { score: Score(score), is_spam })
  steps = isotonic.fit(examples)
  var expected = List<Band>()
  for multiple in -9..=9 {
    (low, high) = (Score(multiple * width), Score((multiple + 1) * width))
    members = examples.filter(example => low <= example.score < high)
    if members.is_empty() { continue }

    // The members' probabilities add up to exactly `total / scale`.
    var total = 0, scale = 1
    for step in steps {
      covered = members.count(example => step.covers(example.score))
      sum = total * step.size + scale * covered * step.spam
      common = sum.gcd(scale * step.size)
      total = sum / common
      scale = scale * step.size / common
    }

    expected.push(Band {
      low,
      high,
      size: members.size,
      spam: members.count(example => example.is_spam),
      mean_fitted: FourPlaces.from_ratio(total, scale * members.size, :half_up)
        else panic("a mean of probabilities is one too"),
    })
  }

  expect measure(examples, steps, Score(width)) == expected
  expect expected.sum(band => band.size) == examples.size
}

test "the largest scores fit in the widest bands" {
  largest = "9999999999999999999"
  found = bands_of([(largest, true), ("-{largest}.5", true)], largest)
  expect found.map(band => "{band.low}..{band.high}")
    == ["-19999999999999999998..-{largest}", "{largest}..19999999999999999998"]
}

test "bands are 1 wide, unless --band-width says otherwise" with scenarios {
  with_folders(mail("a", "1.5") + mail("b", "3"), mail("c", "1") + mail("d", "2"), () => {
    expect rows(run_command(both), "Reliability")[1..] == [
      "1 2 2 1 0.2500 0.5000 0.0945 to 0.9055",
      "2 3 1 0 0.5000 0.0000 0.0000 to 0.7935",
      "3 4 1 1 1.0000 1.0000 0.2065 to 1.0000",
    ]
    expect rows(run_command("{both} --band-width 3.5"), "Reliability")[1..]
      == ["0 3.5 4 2 0.5000 0.5000 0.1500 to 0.8500"]
  })
}
