// Ties what the two stages have been told to the lines that the filter took.
part of filter

spec fn are_asked(ledger: Ledger, taken: [Line], settings: Settings) -> Bool {
  ledger.first_year == settings.hints.first_year
    and ledger.asked.size == taken.size
    and every number, asked in ledger.asked { is_about(asked, taken[number], settings) }
}

spec fn are_honest(answers: [Answer], ledger: Ledger) -> Bool {
  answers.size <= ledger.asked.size
    and every number, answer in answers { answer.is_honest(ledger.asked[number], ledger.sure) }
}

// Says that each held line has its host's clock, and its answer's date if it has one yet. `first`
// is the number of the oldest.
spec fn are_kept(held: Deque<Held>, first: Int, answers: [Answer], settings: Settings) -> Bool {
  every at, each in held {
    is_clock_of(each.clock, each.line, settings)
      and if answers.get(first + at) is some(answer) { each.date == answer.date }
  }
}

// Says that the lines came in order, and that in each stage their deadlines are in order and within
// one wait. The first `in_hours` lines are in that stage.
spec fn are_timed(
  held: Deque<Held>,
  in_hours: Int,
  now: Duration,
  waited: Duration,
  wait: Duration,
) -> Bool {
  now >= 0s and waited >= 0s and every at in 0..held.size {
    0s <= held[at].arrival <= waited
      and 0s <= held[at].deadline <= now + wait
      and every earlier in 0..at {
        held[earlier].arrival <= held[at].arrival
          and if (earlier < in_hours) == (at < in_hours) {
            held[earlier].deadline <= held[at].deadline
          }
      }
  }
}

spec fn are_placed(
  history: [Placing],
  taken: [Line],
  answers: [Answer],
  settings: Settings,
) -> Bool {
  history.size == answers.size and history.size <= taken.size and every number, placing in history {
    describes(placing, taken[number], answers[number], settings)
  }
}
