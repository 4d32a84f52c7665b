fn dealt(seed: Int, streak: Int) -> Quiz {
  var rng = random.new(seed)
  Quiz.deal(edit rng, streak)
}

fn kinds(quiz: Quiz) -> List<Doneness> { quiz.eggs.map(egg => doneness(egg)) }

test "a first round has one egg of each kind, in any of the six orders" {
  orders = Set.of(List.filled_by(40, seed => kinds(dealt(seed, streak: 0))))
  expect orders.size == 6
  for order in orders {
    expect order.sorted_by(kind => Int(kind)) == [:raw, :soft, :hard]
  }
}

test "later rounds have jammy eggs and pairs, and the answer is always among the choices" {
  rounds = List.filled_by(40, seed => dealt(seed, streak: 1))
  expect rounds.any(quiz => kinds(quiz).has(:jammy))
  expect rounds.any(quiz => Set.of(kinds(quiz)).size == 2)
  expect rounds.all(quiz => kinds(quiz).all(kind => quiz.choices.has(kind)))
}

test "a round is scored once it's complete, and only once" {
  var quiz = dealt(1, streak: 2)
  for egg, kind in kinds(quiz) {
    quiz.reveal()
    expect not quiz.is_revealed
    quiz.guess(egg, kind)
  }

  quiz.reveal()
  quiz.reveal()
  quiz.guess(0, :underdone)
  expect quiz.streak == 3 and quiz.right_count() == 3
}

test "one wrong guess ends the streak" {
  var quiz = dealt(1, streak: 2)
  for egg, kind in kinds(quiz) { quiz.guess(egg, kind) }
  quiz.guess(1, :underdone)
  quiz.reveal()
  expect quiz.streak == 0 and quiz.right_count() == 2
}
