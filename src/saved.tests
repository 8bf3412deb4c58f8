import ./samples { Sample, Samples, census_of }

fn file_of(counted: Census, fingerprint: Fingerprint? = none) -> List<u8> {
  var file = List<u8>()
  write(counted, fingerprint, piece => file.extend(piece))
  file
}

fn load(file: [u8]) -> (Census, Fingerprint?) {
  var counted = Census.new(), at = 0
  fingerprint = merge_into(edit counted, size => {
    piece = file[at..].first_items(size)
    at += piece.size
    copy piece
  })

  (counted, fingerprint)
}

// It has a month and a thread, and is tried with and without a fingerprint.
fn small_file() -> List<u8> {
  sample = Sample { from: :ann, to: :bo, when: :january, thread: :tea, subject: :tea }
  file_of(census_of([sample]), if each(false, true) { [7; 32] } else { none })
}

test "saved registers read back as they were" (messages: Samples, fingerprint: Fingerprint?) {
  counted = census_of(messages)
  expect load(file_of(counted, fingerprint)) == (counted, fingerprint)
}

test "a thread with the longest labels, at the ends of the calendar, reads back" {
  var counted = Census.new()
  label = "é".repeat(mail.max_label_bytes / 2)
  sent_at = time.parse(each("0000-01-01T00:00:00Z", "9999-12-31T23:59:59Z"))
  counted.add(mail.Mail {
    senders: [0],
    recipients: [u64.max_value()],
    sent_at,
    thread: label,
    subject: label,
  })

  expect sent_at is not none and load(file_of(counted)) == (counted, none)
}

test "the order of the mail doesn't change the file" (messages: Samples) {
  expect file_of(census_of(messages)) == file_of(census_of(messages.reversed()))
}

// Every offset near the ends, where the structure is, and some of the registers in between.
fn offsets(file: [u8]) -> List<Int> {
  List
    .filled_by(file.size, at => at)
    .filter(at => at < 80 or at >= file.size - 640 or at % 997 == 0)
}

test "a file that's cut short is refused" {
  file = small_file()
  for size in offsets(file) {
    if size < signature.size {
      expect load(file[..size]) fails :foreign
    } else {
      expect load(file[..size]) fails :cut_short
    }
  }
}

test "a file with a changed byte, or with more after its end, is refused" {
  file = small_file()
  for at in offsets(file) {
    var changed = copy file
    changed[at] ^= 4  // In a register, this leaves a value that looks valid.
    expect load(changed) fails _
  }

  expect load(file + file) fails :damaged
}

test "a register that no run could make is refused, even under a good checksum" {
  var file = small_file()
  body_size = file.size - 4
  at = file.find_bytes([0; 64]) else panic("most registers are empty")
  file[at] = each(1, 5, 9, 4 * 42, 255)
  file[body_size..].copy_from(crc.crc32(0, file[..body_size]).le_bytes())
  expect load(file) fails :damaged
}

test "a file with two fingerprints is refused, even under a good checksum" {
  var file = copy signature.bytes, checksum = crc.crc32(0, signature)
  for byte in [u8(1), 2] {
    add_entry(:people([byte; 32]), edit checksum, piece => file.extend(piece))
  }

  file.put_le16(0)
  file.put_le32(crc.crc32(0, file))
  expect load(file) fails :damaged
}
