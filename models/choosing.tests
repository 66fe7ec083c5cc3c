// A model of which sample an error gets, and the tests that compare the package with it.
import ../syntax_errors { Parser, Sample }
import ../tokens { Token, quoted }
import ./parser_model { Mistake }
import ./random_grammar { Place, place_after }
import ./trial { Trial }

// What the random grammars' examples have between their tokens.
const separators = ascii_set(" _")

// An accepted sample, with the mistake that it was made from and the tokens that it lists.
pub data Lesson { sample: Sample, mistake: Mistake, listed: List<Token> }

fn Lesson.speaks_for(self, place: Place, token: Token) -> Bool {
  @mistake.place == place and (@sample.scope == :general or (@listed + [@mistake.found]).has(token))
}

// Narrows the lessons down, by one of README.md's steps at a time.
fn choose(lessons: [Lesson], mistake: Mistake) -> Lesson? {
  var left = lessons.filter(lesson => lesson.speaks_for(mistake.place, mistake.found))
  prefer(edit left, lesson => Int(lesson.mistake.fails_like(mistake)))
  prefer(edit left, lesson => Int(lesson.mistake.found == mistake.found))
  prefer(
    edit left,
    lesson => Int(lesson.mistake.found == mistake.found or lesson.listed.has(mistake.found)),
  )
  for depth in 1..=mistake.open_rules.size {
    innermost = mistake.open_rules.last_items(depth)
    prefer(edit left, lesson => Int(lesson.mistake.open_rules.last_items(depth) == innermost))
  }

  prefer(edit left, lesson => {
    expected = lesson.mistake.expected
    expected.intersection(mistake.expected).size - expected.union(mistake.expected).size
  })

  prefer(edit left, lesson => -lesson.mistake.open_rules.size)
  try left.first()
}

fn prefer(edit lessons: List<Lesson>, score: fn(Lesson) -> Int) {
  best = lessons.map(lesson => score(lesson)).max() else return
  lessons.retain(lesson => score(lesson) == best)
}

// Returns the first lesson that fails just as a mistake does.
fn twin_of(mistake: Mistake, lessons: [Lesson]) -> read Lesson? {
  lessons.first_where(lesson => lesson.mistake.fails_like(mistake))
}

// Expects the parser to accept a lesson's sample unless its twin has another message. Returns
// whether it was accepted, and then it's among the lessons.
fn offer(take lesson: Lesson, edit parser: Parser, edit lessons: List<Lesson>) -> Bool {
  if twin_of(lesson.mistake, lessons) is some(twin)
      and twin.sample.message != lesson.sample.message {
    expect parser.add(lesson.sample) fails :conflict(_)
    return false
  }

  parser.add(lesson.sample)
  lessons.push(lesson)
  true
}

// Tries to add some samples, most of them narrow, and returns those that are accepted.
pub fn teach(edit trial: Trial) -> List<Lesson> {
  words = trial.model.all_words()
  var lessons = List<Lesson>()
  for _ in 0..12 {
    mistake = trial.any_mistake()
    listed = List.filled_by(trial.rng.below(4), _ => words[trial.rng.below(words.size)])
    entries = listed.map(word => word.spell(edit trial.rng))
    is_general = trial.rng.below(5) == 0
    sample = Sample {
      input: mistake.text,
      message: "{trial.rng.below(2)}: <found> in <opened>",
      scope: if is_general { :general } else { :narrow(entries) },
    }

    tokens = if is_general { List<Token>() } else { listed.map(word => word.token) }
    _ = offer(Lesson { sample, mistake, listed: tokens }, edit trial.parser, edit lessons)
  }

  lessons
}

// This goes through the public calls alone, and the model says which failures are alike.
test "on random grammars, a message stays at the place where it was taught" {
  set_time_limit(120s)
  var conflicts = 0, lent = 0, unexplained = 0
  for seed in 0..2000 {
    var trial = Trial.of(seed) else continue
    var lessons = List<Lesson>()
    for _ in 0..8 {
      mistake = trial.any_mistake()
      sample = Sample { input: mistake.text, message: "{mistake.place}: {trial.rng.below(3)}" }
      if not offer(Lesson { sample, mistake, listed: [] }, edit trial.parser, edit lessons) {
        conflicts += 1
      }
    }

    covered = Set.of(lessons.map(lesson => lesson.mistake.place))
    for mistake in trial.mistakes {
      error = try trial.parser.check(mistake.text)
      expect trial.parser.parse(mistake.text) fails error
      expect (error.line, error.column) == place_after(mistake.text[..mistake.start])
      if twin_of(mistake, lessons) is some(twin) {
        expect error.message == twin.sample.message
      } else if covered.has(mistake.place) {
        expect error.message.starts_with("{mistake.place}: ")
        lent += 1
      } else {
        expect error.sample is none and error.message == "{error.situation}"
        unexplained += 1
      }
    }

    gaps = Set.of(trial.mistakes.map(mistake => mistake.place)).difference(covered).keys().sorted()
    expect trial.parser.audit().map(gap => (gap.point.line, gap.point.column)) == gaps
  }

  expect conflicts > 100 and lent > 1000 and unexplained > 1000
}

test "on random grammars, narrow samples and blanks give the messages that the model does" {
  set_time_limit(120s)
  var tally = Map<Text, Int>()
  for seed in 0..2000 {
    var trial = Trial.of(seed) else continue
    lessons = teach(edit trial)
    for mistake in trial.mistakes {
      error = try trial.parser.check(mistake.text)
      lesson = choose(lessons, mistake) else {
        expect error.sample is none and error.message == "{error.situation}"
        tally.increment("default")
        continue
      }

      found = match mistake.found {
        :stray(_) | :end => "{mistake.found}"
        else => quoted(mistake.text[mistake.start..])
      }

      (line, column) = place_after(mistake.text[..mistake.opened])
      expect error.sample == lesson.sample
      expect error.message == "{lesson.sample.message[..1]}: {found} in {line}:{column}"
      tally.increment(
        if lesson.mistake.found == mistake.found {
          "found"
        } else if lesson.listed.has(mistake.found) {
          "listed"
        } else {
          "general"
        }
      )
    }
  }

  expect tally.size == 4 and tally.all((_, count) => count > 1000)
}

test "on random grammars, a gap gives the tokens that have a message, and an example that has none" {
  set_time_limit(120s)
  var changed = 0
  for seed in 0..2000 {
    var trial = Trial.of(seed) else continue
    before = trial.parser.audit()
    lessons = teach(edit trial)
    covered =
      lessons.filter(lesson => lesson.sample.scope == :general).map(lesson => lesson.mistake.place)
    open = before.filter(gap => not covered.has((gap.point.line, gap.point.column)))
    gaps = trial.parser.audit()
    expect gaps.map(gap => gap.point) == open.map(gap => gap.point)

    // The model's words have the named tokens first.
    tokens =
      trial.model.all_words().map(word => word.token).sorted_by(token => token is not :literal(_))
    for at, gap in gaps {
      place = (gap.point.line, gap.point.column)
      expect gap.explained
        == tokens.filter(token => lessons.any(lesson => lesson.speaks_for(place, token)))

      (usual, example) = (try open[at].example, try gap.example)
      (usual_error, error) = (try trial.parser.check(usual), try trial.parser.check(example))
      expect error.situation.point == gap.point and error.sample is none
      if usual_error.sample is none {
        expect example == usual
      } else {
        expect example.starts_with(usual[..usual_error.start].trim_end_chars(separators))
        changed += 1
      }
    }
  }

  expect changed > 250
}
