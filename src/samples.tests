// Generated mail for the tests of several modules. Each part has few values, so that they overlap.
import time
import ./census { Census }
import ./identity
import ./mail { Mail }

pub table Who | address: Str {
  ann         | "ann@example.org"
  bo          | "bo@example.org"
  cy          | "cy@example.net"
  di          | "di@example.net"
}

pub table When | date: Str              | month: Str {
  december     | "2023-12-31T23:59:59Z" | "2023-12"
  new_year     | "2024-01-01T00:00:00Z" | "2024-01"
  january      | "2024-01-20T12:00:00Z" | "2024-01"
  undated      | ""                     | "undated"
}

pub type Topic = tea | jam

pub data Sample { from: Who?, to: Who?, when: When, thread: Topic?, subject: Topic }

pub type Samples = List<Sample> where it.size <= 12

fn people(who: Who?) -> List<identity.Person> {
  named = who else return []
  [identity.person(named.address) else panic("a sample's address isn't empty")]
}

pub fn mail_of(sample: Sample) -> Mail {
  Mail {
    senders: people(sample.from),
    recipients: people(sample.to),
    sent_at: time.parse(sample.when.date),
    thread: sample.thread.map(topic => "{topic.name}@id"),
    subject: sample.subject.name,
  }
}

pub fn census_of(samples: [Sample]) -> Census {
  var counted = Census.new()
  for sample in samples { counted.add(mail_of(sample)) }
  counted
}

// Spells a person's address differently from one message to the next.
fn spelled(who: Who, index: Int) -> Text {
  match index % 4 {
    0 => who.address
    1 => "Someone <{who.address.upper_ascii()}>"
    2 => who.address.replace("@", "+tag{index}@")
    else => "{who.address.replace("@", " at ")} (Someone)"
  }
}

pub fn mailbox_of(samples: [Sample]) -> Text {
  var mailbox = ""
  for index, sample in samples {
    mailbox.add("From -\nSubject: {sample.subject.name}\n")
    if sample.from is some(who) { mailbox.add("From: {spelled(who, index)}\n") }
    if sample.to is some(who) { mailbox.add("To: {spelled(who, index + 1)}\n") }
    if time.parse(sample.when.date) is some(at) { mailbox.add("Date: {time.format_http(at)}\n") }
    if sample.thread is some(topic) {
      mailbox.add("Message-ID: <{index}@id>\nReferences: <{topic.name}@id> <other@id>\n")
    }

    mailbox.add("\nFrom here on it's the body.\nFrom: quoted@example.org\n\n")
  }

  mailbox
}
