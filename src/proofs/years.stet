// Why each year that Years takes for sure rests on evidence.
part of years

pub spec fn Record.extends(self, earlier: Record) -> Bool {
  @first_year == earlier.first_year and every dated in earlier.sure { @sure.has(dated) }
}

spec fn has_day(record: Record, day: Int) -> Bool {
  any dated in record.sure {
    dated.true_day() == day and not dated.question.predates(record.first_year)
  }
}

spec fn has_own(record: Record, host: [u8], day: Int) -> Bool {
  any dated in record.sure {
    dated.question.host == host
      and dated.true_day() == day
      and not dated.question.predates(record.first_year)
  }
}

spec fn are_sighted(latest_by_host: Map<List<u8>, Sighting>, record: Record) -> Bool {
  every host, seen in latest_by_host { seen.is_guess or has_own(record, host, seen.true_day) }
}

spec fn is_high_enough(earliest_day: Int?, record: Record) -> Bool {
  every dated in record.sure {
    if dated.is_after_year(record.first_year) {
      earliest_day is some(day) and dated.true_day() - day <= 90
    }
  }
}

spec fn are_honest(queue: Queue<Held>, record: Record) -> Bool {
  queue.oldest + queue.size() <= record.asked.size and every at, held in queue.items {
    held.question == record.asked[queue.oldest + at]
      and held.answer.is_honest(held.question, record.sure)
  }
}

proof fn asking(record: Record, question: Question?) {
  require record.is_sound()
  claim Record { ..record, asked: record.asked + [question] }.is_sound()
}

// This is the only way that a line gets into the record as sure.
fn note_sure(edit record: ProofOnly<Record>, dated: ProofOnly<Dated>) {
  proved require record.is_sound() and record.asked.has(dated.question)
  proved require dated.is_founded(record.sure, record.first_year)
  claim record.is_sound() and record.asked == old record.asked and record.extends(old record)
  claim record.sure == old record.sure + [dated] and record.sure.has(dated)

  record = proof_only(Record { ..record, sure: record.sure + [dated] })
}
