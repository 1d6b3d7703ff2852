// Ties what the two stages have been told to the lines that the filter took.
part of filter

spec fn are_asked(record: Record, taken: [Line], settings: Settings) -> Bool {
  record.first_year == settings.hints.first_year
    and record.asked.size == taken.size
    and every number, asked in record.asked {
      if asked is some(question) { is_about(question, taken[number], settings) }
    }
}

spec fn are_honest(answers: [Answer], record: Record) -> Bool {
  answers.size <= record.asked.size
    and every number, answer in answers { answer.is_honest(record.asked[number], record.sure) }
}

// Says that these are the dates of the latest answers.
spec fn are_kept(dates: Deque<Date?>, answers: [Answer]) -> Bool {
  dates.size <= answers.size
    and every at in 0..dates.size { dates[at] == answers[answers.size - dates.size + at].date }
}

spec fn are_placed(
  history: [Placing],
  taken: [Line],
  answers: [Answer],
  settings: Settings,
) -> Bool {
  history.size == answers.size and history.size <= taken.size and every number, placing in history {
    describes(placing, taken[number], answers[number], settings)
  }
}
