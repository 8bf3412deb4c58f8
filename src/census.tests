import ./samples { Sample, Samples, census_of }

fn merged(runs: [Samples]) -> Census {
  var total = Census.new()
  for run in runs {
    counted = census_of(run)
    for month, tally in counted.months { total.merge_month(month, tally) }
    for id, thread in counted.threads { total.merge_thread(id, thread) }
  }

  total
}

test "merged runs equal one run, in any order and with repeats" (a: Samples, b: Samples) {
  whole = census_of(a + b)
  expect merged([a, b]) == whole
  expect merged([b, a, b]) == whole
}

test "a thread opens with its earliest message, and months are in order" {
  reply = Sample { from: :ann, to: none, when: :january, thread: :tea, subject: :jam }
  counted = census_of([
    Sample { ..reply, when: :undated },
    reply,
    Sample { ..reply, when: :december, subject: :tea },
  ])
  expect counted.threads["tea@id"].opening
    == Opening { sent_at: time.parse("2023-12-31T23:59:59Z"), subject: "tea" }
  expect counted.sorted_months() == [YearMonth.parse("2023-12"), YearMonth.parse("2024-01"), none]
}

test "the subject settles a tie, whichever run is merged first" {
  tea = Sample { from: :ann, to: none, when: each(:january, :undated), thread: :tea, subject: :tea }
  jam = Sample { ..tea, subject: :jam }
  expect merged([[tea], [jam]]).threads["tea@id"].opening.subject == "jam"
  expect merged([[jam], [tea]]).threads["tea@id"].opening.subject == "jam"
}
