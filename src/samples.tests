// Generated mail for the tests of several modules. Each part has few values, so that they overlap.
import time
import ./census { Census }
import ./mail { Mail }

pub table Who | address: Str {
  ann         | "ann@example.org"
  bo          | "bo@example.org"
  cy          | "cy@example.net"
  di          | "di@example.net"
}

pub table When | date: Str              | month: Str {
  december     | "2023-12-31T23:59:59Z" | "2023-12"
  new_year     | "2024-01-01T00:00:00Z" | "2024-01"
  january      | "2024-01-20T12:00:00Z" | "2024-01"
  undated      | ""                     | "undated"
}

pub type Topic = tea | jam

pub data Sample { from: Who?, to: Who?, when: When, thread: Topic?, subject: Topic }

pub type Samples = List<Sample> where it.size <= 12

fn people(who: Who?) -> List<mail.Person> {
  named = who else return []
  [mail.person(named.address) else panic("a sample's address isn't empty")]
}

pub fn census_of(samples: [Sample]) -> Census {
  var counted = Census.new()
  for sample in samples {
    counted.add(Mail {
      senders: people(sample.from),
      recipients: people(sample.to),
      sent_at: time.parse(sample.when.date),
      thread: sample.thread.map(topic => "{topic.name}@id"),
      subject: sample.subject.name,
    })
  }

  counted
}
