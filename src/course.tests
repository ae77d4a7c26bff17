import ./story
import ./trips { unfinished_walk }

fn Course.moves_left(self) -> List<CourseMove> { @steps[@done..].map(step => step.move) }

test "a course has to be allowed, and to end at its first crossing" {
  voyage = Voyage.deal(1)
  expect Course.of(voyage, [:drop(:ballroom), :cross]) is not none
  expect Course.of(voyage, []) is none
  expect Course.of(voyage, [:cross]) is none
  expect Course.of(voyage, [:drop(:ballroom)]) is none
  expect Course.of(voyage, [:drop(:ballroom), :drop(:ballroom), :cross]) is none
  expect Course.of(voyage, [:drop(:ballroom), :cross, :drop(:larder)]) is none
}

test "a course never drops the stopped rooms in one move" (move: CourseMove) {
  expect move.as_move() is not :drop_stopped
}

test "a course goes on only after its own next step" {
  course = Course.of(Voyage.deal(1), [:drop(:ballroom), :cross]) else panic("that's allowed")
  expect course.after(:drop(:larder)) is none
  rest = course.after(:drop(:ballroom)) else panic("that's the step")
  expect rest.moves_left() == [:cross] and rest.after(:cross) is none
}

test "after any moves, each step logs what it showed, and leaves the rest as the advice" (
  seed: u32,
) {
  set_time_limit(120s)
  walked = unfinished_walk(seed, 60)
  var voyage = copy walked.end.voyage
  var earlier = walked.turns
    .filter(turn => turn.after is not none and turn.before.voyage.crossed == voyage.crossed)
    .map(turn => copy turn.before.voyage)

  course = Course.plot(earlier, voyage)
  crossed = voyage.crossed
  for i, step in course.steps {
    expect Course.plot(earlier, voyage).moves_left() == course.moves_left()[i..]
    earlier.push(voyage)
    voyage = voyage.after(step.move.as_move())
    expect story.tell(voyage.log[voyage.log.size - 1]) == story.tell(step.entry())
  }

  expect voyage.crossed == crossed + 1
}
