// The registers of every month and thread. Nothing here is kept for a message or a person, and
// nothing depends on the order in which mail arrives.
import time { YearMonth }
import ./mail { Label, Mail }
import ./sketch { Sketch, merge_of, with_hashes }

// Threads are many and small, so they get fewer registers. The sizes are part of the saved format.
pub const month_registers = 16_384
pub const thread_registers = 256

// Participants are the senders and the recipients together.
pub data Tally<size> { senders: Sketch<size>, participants: Sketch<size> }

pub type MonthTally = Tally<month_registers>

// The date and subject of a thread's earliest message.
pub data Opening { sent_at: Moment?, subject: Label }

pub data Thread { opening: Opening, tally: Tally<thread_registers> }

pub type Census {
  pub readonly months: Map<YearMonth?, MonthTally>,  // Mail with no date is under none.
  pub readonly threads: Map<Label, Thread>,
}

pub fn Census.new() -> Census {
  claim result.months.is_empty() and result.threads.is_empty()

  Census { months: Map(), threads: Map() }
}

pub fn Census.add(edit self, message: Mail) {
  // The message's people are added to its month, and every other month is left alone.
  claim every month: YearMonth? {
    if is_in_month(message, month) {
      @months.get(month) is some(after)
        and is_addition(after, (old @months).get(month) else Tally.new(), message)
    } else {
      @months.get(month) == (old @months).get(month)
    }
  }

  // The same goes for its thread, which opens with this message unless it has an earlier one.
  claim every id: Label {
    if message.thread == id {
      @threads.get(id) is some(after)
        and if (old @threads).get(id) is some(before) {
          is_addition(after.tally, before.tally, message)
            and after.opening == earlier(before.opening, Opening.of(message))
        } else {
          is_addition(after.tally, Tally.new(), message) and after.opening == Opening.of(message)
        }
    } else {
      @threads.get(id) == (old @threads).get(id)
    }
  }

  month = message.sent_at.map(moment => time.date(moment).year_month())
  @months.get_or_insert_by(month, () => Tally.new()).add(message)

  id = message.thread else return
  opening = Opening.of(message)
  edit thread = @threads.get_or_insert_by(id, () => Thread { opening, tally: Tally.new() })
  thread.opening = earlier(thread.opening, opening)
  thread.tally.add(message)
}

pub spec fn is_in_month(message: Mail, month: YearMonth?) -> Bool {
  sent_at = message.sent_at else return month is none
  month is some(known)
    and known.year == time.date(sent_at).year
    and known.month == time.date(sent_at).month
}

pub fn Census.merge_month(edit self, month: YearMonth?, tally: MonthTally) {
  claim @months.get(month) is some(after)
    and if (old @months).get(month) is some(before) {
      is_merge(after, before, tally)
    } else {
      after == tally
    }

  claim every other: YearMonth? {
    other == month or @months.get(other) == (old @months).get(other)
  }

  claim identical(@threads, old @threads)

  if edit @months.get(month) is some(held) { held.merge(tally) } else { @months[month] = tally }
}

pub fn Census.merge_thread(edit self, id: Label, thread: Thread) {
  claim @threads.get(id) is some(after)
    and if (old @threads).get(id) is some(before) {
      is_merge(after.tally, before.tally, thread.tally)
        and after.opening == earlier(before.opening, thread.opening)
    } else {
      after == thread
    }

  claim every other: Label {
    other == id or @threads.get(other) == (old @threads).get(other)
  }

  claim identical(@months, old @months)

  if edit @threads.get(id) is some(held) {
    held.opening = earlier(held.opening, thread.opening)
    held.tally.merge(thread.tally)
  } else {
    @threads[id] = thread
  }
}

// Whether `merge_month` would change nothing.
pub fn Census.includes_month(self, month: YearMonth?, tally: MonthTally) -> Bool {
  claim result == (@months.get(month) is some(held) and is_within(tally, held))

  @months.get(month) is some(held) and held.includes(tally)
}

// Whether `merge_thread` would change nothing.
pub fn Census.includes_thread(self, id: Label, thread: Thread) -> Bool {
  claim result
    == (@threads.get(id) is some(held)
      and is_within(thread.tally, held.tally)
      and earlier(held.opening, thread.opening) == held.opening)

  held = @threads.get(id) else return false
  held.tally.includes(thread.tally) and earlier(held.opening, thread.opening) == held.opening
}

// Months in the order of the calendar, with undated mail last.
pub fn Census.sorted_months(self) -> List<YearMonth?> {
  // No month is left out of the report or the saved file, and none is there twice.
  claim is_permutation(result, @months.keys())

  @months.keys().sorted_by(month => (month is none, month?.year else 0, month?.month else 0))
}

// Everyone in the archive, counted once however many months they wrote in.
pub fn Census.all_months(self) -> MonthTally {
  // It holds every month, and nothing more: any other tally that holds them all holds it too.
  claim every _, tally in @months { is_within(tally, result) }
  claim every other: MonthTally {
    if every _, tally in @months { is_within(tally, other) } { is_within(result, other) }
  }

  var all: MonthTally = Tally.new()
  for _, tally in @months {
    invariant every month, done in @months { _rest.has(month) or is_within(done, all) }
    invariant every other: MonthTally {
      if every _, each in @months { is_within(each, other) } { is_within(all, other) }
    }

    all.merge(tally)
  }

  all
}

fn Tally.new<size>() -> Tally<size> {
  claim result.senders.registers == sketch.empty(size)
  claim result.participants.registers == sketch.empty(size)

  Tally { senders: Sketch.new(), participants: Sketch.new() }
}

fn Tally.add<size>(edit self, message: Mail) {
  claim is_addition(self, old self, message)

  @senders.add_all(message.senders)
  @participants.add_all(message.senders)
  @participants.add_all(message.recipients)
}

fn Tally.merge<size>(edit self, other: Tally<size>) {
  claim is_merge(self, old self, other)

  // The merge holds all that either side held, and nothing more.
  claim is_within(other, self)
  claim every part: Tally<size> {
    if is_within(part, old self) { is_within(part, self) }
  } by {
    // The same argument serves for both sketches.
    sketch.a_merge_holds_both(
      part.senders.registers,
      old @senders.registers,
      other.senders.registers,
    )
    sketch.a_merge_holds_both(
      part.participants.registers,
      old @participants.registers,
      other.participants.registers,
    )
  }

  claim every whole: Tally<size> {
    if is_within(old self, whole) and is_within(other, whole) { is_within(self, whole) }
  } by {
    // So does this one.
    sketch.a_merge_holds_no_more(
      old @senders.registers,
      other.senders.registers,
      whole.senders.registers,
    )
    sketch.a_merge_holds_no_more(
      old @participants.registers,
      other.participants.registers,
      whole.participants.registers,
    )
  }

  @senders.merge(other.senders)
  @participants.merge(other.participants)
}

fn Tally.includes<size>(self, part: Tally<size>) -> Bool {
  claim result == is_within(part, self)

  @senders.includes(part.senders) and @participants.includes(part.participants)
}

// Whether `after` is `before` with just this message's people added.
pub spec fn is_addition<size>(after: Tally<size>, before: Tally<size>, message: Mail) -> Bool {
  after.senders.registers == with_hashes(before.senders.registers, message.senders)
    and after.participants.registers == with_hashes(
      with_hashes(before.participants.registers, message.senders),
      message.recipients,
    )
}

pub spec fn is_merge<size>(merged: Tally<size>, a: Tally<size>, b: Tally<size>) -> Bool {
  merged.senders.registers == merge_of(a.senders.registers, b.senders.registers)
    and merged.participants.registers
      == merge_of(a.participants.registers, b.participants.registers)
}

pub spec fn is_within<size>(part: Tally<size>, whole: Tally<size>) -> Bool {
  sketch.is_within(part.senders.registers, whole.senders.registers)
    and sketch.is_within(part.participants.registers, whole.participants.registers)
}

fn Opening.of(message: Mail) -> Opening {
  claim result.sent_at == message.sent_at and result.subject == message.subject

  Opening { sent_at: message.sent_at, subject: message.subject }
}

// Any date comes before none. The subject breaks a tie, so that the order of merging can't.
fn earlier(a: Opening, b: Opening) -> Opening {
  // The date and the subject come from one message, and neither message was sent before it.
  claim result == a or result == b
  claim is_no_later(result.sent_at, a.sent_at) and is_no_later(result.sent_at, b.sent_at)

  if a.sent_at == b.sent_at {
    return if a.subject <= b.subject { a } else { b }
  }

  a_time = a.sent_at else return b
  b_time = b.sent_at else return a
  if a_time < b_time { a } else { b }
}

spec fn is_no_later(a: Moment?, b: Moment?) -> Bool {
  if b is some(b_time) { a is some(a_time) and a_time <= b_time } else { true }
}

// A thread's date and subject don't depend on the order of its messages, or of the runs.
pub proof fn openings_ignore_order(a: Opening, b: Opening, c: Opening) {
  claim earlier(a, b) == earlier(b, a)
  claim earlier(earlier(a, b), c) == earlier(a, earlier(b, c))
  claim earlier(a, a) == a
}
