// Why each year that Years takes for sure rests on evidence.
part of years

pub spec fn Ledger.extends(self, earlier: Ledger) -> Bool {
  @first_year == earlier.first_year and every dated in earlier.sure { @sure.has(dated) }
}

spec fn has_day(ledger: Ledger, day: Int) -> Bool {
  any dated in ledger.sure {
    dated.true_day() == day and not dated.question.predates(ledger.first_year)
  }
}

spec fn has_own(ledger: Ledger, host: [u8], day: Int) -> Bool {
  any dated in ledger.sure {
    dated.question.host == host
      and dated.true_day() == day
      and not dated.question.predates(ledger.first_year)
  }
}

spec fn are_sighted(latest_by_host: Map<List<u8>, Sighting>, ledger: Ledger) -> Bool {
  every host, seen in latest_by_host { seen.is_guess or has_own(ledger, host, seen.true_day) }
}

spec fn is_high_enough(earliest_day: Int?, ledger: Ledger) -> Bool {
  every dated in ledger.sure {
    if dated.is_after_year(ledger.first_year) {
      earliest_day is some(day) and dated.true_day() - day <= 90
    }
  }
}

spec fn are_honest(queue: Queue<Held>, ledger: Ledger) -> Bool {
  queue.oldest + queue.size() <= ledger.asked.size and every at, held in queue.items {
    held.question == ledger.asked[queue.oldest + at]
      and held.answer.is_honest(held.question, ledger.sure)
  }
}

proof fn asking(ledger: Ledger, question: Question?) {
  require ledger.is_sound()
  claim Ledger { ..ledger, asked: ledger.asked + [question] }.is_sound()
}

// This is the only way that a line gets into the ledger as sure.
fn note_sure(edit ledger: ProofOnly<Ledger>, dated: ProofOnly<Dated>) {
  proved require ledger.is_sound() and ledger.asked.has(dated.question)
  proved require dated.is_founded(ledger.sure, ledger.first_year)
  claim ledger.is_sound() and ledger.asked == old ledger.asked and ledger.extends(old ledger)
  claim ledger.sure == old ledger.sure + [dated] and ledger.sure.has(dated)

  ledger = proof_only(Ledger { ..ledger, sure: ledger.sure + [dated] })
}
