// Ties what the two stages have been told to the lines that the filter took.
part of filter

spec fn are_asked(record: Record, taken: [Line], settings: Settings) -> Bool {
  record.first_year == settings.hints.first_year
    and record.asked.size == taken.size
    and every number, asked in record.asked { is_about(asked, taken[number], settings) }
}

spec fn are_honest(answers: [Answer], record: Record) -> Bool {
  answers.size <= record.asked.size
    and every number, answer in answers { answer.is_honest(record.asked[number], record.sure) }
}

// Says that each held line has its host's clock, and its answer's date if it has one yet. `first`
// is the number of the oldest.
spec fn are_kept(held: Deque<Held>, first: Int, answers: [Answer], settings: Settings) -> Bool {
  every at, each in held {
    is_clock_of(each.clock, each.line, settings)
      and if answers.get(first + at) is some(answer) { each.date == answer.date }
  }
}

spec fn are_placed(
  history: [Placing],
  taken: [Line],
  answers: [Answer],
  settings: Settings,
) -> Bool {
  history.size == answers.size and history.size <= taken.size and every number, placing in history {
    describes(placing, taken[number], answers[number], settings)
  }
}
