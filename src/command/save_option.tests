// `--save`, for both `scan` and `merge`.
import codec
import sha256
import server/scenarios {
  CommandResult, check_all_or_nothing, check_concurrent, read_file, read_file_bytes, run_command,
  start_command, write_file,
}
import ../main { january, message, refusal, with_tool }
import ../samples { Sample, Samples, mailbox_of }
import ./merging { save_with_fingerprint }
import ./people { scan_ann, scan_robots, who_is_who, with_people }

// Old files would merge wrongly with new ones if this changed and `saved.signature` didn't.
test "the same mail is saved as the first version saved it" with scenarios {
  with_tool(() => {
    _ = run_command("scan january.mbox february.mbox --save a")
    expect codec.hex(sha256.sha256(read_file_bytes("a") else []))
      == "e286d5a7cfe0c5c5cdba41f6e5b9b08e8578351f0fb7ee186644a38fdf95a669"
  })
}

// Which files either command replaces

test "--save never replaces an archive or an input" with scenarios {
  with_tool(() => {
    expect run_command("scan --save january.mbox february.mbox")
      == refusal("january.mbox: --save only replaces a file of saved registers")
    expect run_command("scan january.mbox --save ./january.mbox")
      == refusal("./january.mbox: --save can't replace one of the inputs")
    expect read_file("january.mbox") == january

    write_file("a", "")
    expect run_command("scan january.mbox --save a").exit_code == 0
    before = read_file_bytes("a")
    for out in ["a", "./a"] {
      expect run_command("merge a --save {out}")
        == refusal("{out}: --save can't replace one of the inputs")
      expect read_file_bytes("a") == before
    }
  })
}

test "--save never replaces a people file, even an empty one" with scenarios {
  with_people(() => {
    write_file("empty.txt", "")
    expect run_command("scan ann.mbox --people people.txt --people empty.txt --save ./empty.txt")
      == refusal("./empty.txt: --save can't replace one of the inputs")
    expect run_command("scan ann.mbox --save people.txt")
      == refusal("people.txt: --save only replaces a file of saved registers")
    expect read_file("empty.txt") == "" and read_file("people.txt") == who_is_who
  })
}

// As in `download | tee a | census scan - --save a`.
test "--save doesn't replace an archive that arrives during the scan" with scenarios {
  was_empty = each(false, true)
  with_tool(() => {
    if was_empty { write_file("a", "") }
    process = start_command("scan - --save a")
    process.type_text(january)
    scenarios.wait(1s)
    write_file("a", january)
    process.close_input()
    expect process.wait_for_exit(1m) == 1
    expect read_file("a") == january
  })
}

// Which registers a merge replaces

const would_lose = "--save would lose what's in this file, since the merge doesn't include it"

test "merge --save *.ull leaves the first file as it was" with scenarios {
  with_tool(() => {
    _ = run_command("scan january.mbox --save jan.ull")
    _ = run_command("scan february.mbox --save feb.ull")
    before = read_file_bytes("feb.ull")
    ran = run_command("merge --save feb.ull jan.ull")
    expect run_command("merge feb.ull").stdout == run_command("scan february.mbox").stdout
    expect ran == refusal("feb.ull: {would_lose}") and read_file_bytes("feb.ull") == before
  })
}

test "a merge can be rebuilt from more runs" with scenarios {
  with_people(() => {
    write_file("mar.mbox", message("01 Mar", "m", "Spring", ["From: gus@x.org"]))
    _ = run_command(scan_ann)
    _ = run_command(scan_robots)
    _ = run_command("scan robots.mbox mar.mbox --people people.txt --save spring.ull")
    whole = run_command("scan ann.mbox robots.mbox mar.mbox --people people.txt --save whole.ull")
    expect run_command("merge ann.ull spring.ull --save robots.ull")
      == CommandResult { stdout: whole.stdout }
    expect read_file_bytes("robots.ull") == read_file_bytes("whole.ull")
  })
}

// Expects `merge new --save all` to go ahead just when one run over the mail of both files would
// save what `new` holds.
fn expect_nothing_lost(in_all: [Sample], in_new: [Sample]) {
  with_tool(() => {
    write_file("a", mailbox_of(in_all))
    write_file("b", mailbox_of(in_new))
    _ = run_command("scan a --save all")
    _ = run_command("scan a b --save both")
    stdout = run_command("scan b --save new").stdout
    before = read_file_bytes("all")

    ran = run_command("merge new --save all --csv counts.csv")
    if read_file_bytes("both") == read_file_bytes("new") {
      expect ran == CommandResult { stdout } and read_file_bytes("all") == read_file_bytes("new")
    } else {
      expect read_file_bytes("all") == before and read_file("counts.csv") is none
      expect ran == refusal("all: {would_lose}")
    }
  })
}

test "merge --save replaces just the registers that would add nothing" (
  common: Samples,
  only_old: Sample?,
  only_new: Samples,
) with scenarios {
  expect_nothing_lost(
    if only_old is some(sample) { common + [sample] } else { common },
    common + only_new,
  )
}

// Each of these differs from the merge in one way, which drawn mail seldom does.
test "merge --save loses no row, person, date or subject" with scenarios {
  kept = Sample { from: :ann, to: :bo, when: :january, thread: :tea, subject: :tea }
  nobody = Sample { ..kept, from: none, to: none, thread: none }
  others = [Sample { ..nobody, from: :cy, to: :di }, Sample { ..nobody, when: :december }]
  lost = each(
    Sample { ..nobody, when: :undated },                 // a month
    Sample { ..nobody, from: :di },                      // its sender
    Sample { ..nobody, when: :december, to: :di },       // its participant
    Sample { ..nobody, thread: :jam },                   // a thread
    Sample { ..kept, from: :cy },                        // its sender
    Sample { ..kept, to: :di },                          // its participant
    Sample { ..nobody, when: :december, thread: :tea },  // its date
    Sample { ..kept, subject: :jam },                    // its subject
  )
  expect_nothing_lost([kept, lost], others + [kept, Sample { ..kept, from: none, to: :cy }])
}

test "merge --save leaves registers that are damaged, or were counted differently" with scenarios {
  with_tool(() => {
    _ = run_command("scan january.mbox --save plain")
    file = read_file_bytes("plain") else panic("it was just saved")
    write_file("short", file[..file.size - 1])
    write_file("long", concat([file, "\n"]))
    write_file("nothing", "")
    _ = run_command("scan nothing --save nobody")
    save_with_fingerprint("a", 1)
    save_with_fingerprint("b", 2)
    different = "saved with a different people file"
    for (input, out, reason) in [
      ("plain", "short", "the saved registers are cut short"),
      ("plain", "long", "the saved registers are damaged"),
      ("plain", "a", different),
      ("a", "nobody", different),
      ("a", "plain", different),
      ("a", "b", different),
    ] {
      before = read_file_bytes(out)
      expect run_command("merge {input} --save {out}") == refusal("{out}: {reason}")
      expect read_file_bytes(out) == before
    }

    // There's nothing to lose in an empty file, and a scan replaces any saved registers.
    expect run_command("merge a --save nothing").exit_code == 0
    for out in ["short", "long", "a", "plain"] {
      expect run_command("scan february.mbox --save {out}") == run_command("scan february.mbox")
    }
  })
}

test "merge --save doesn't replace registers that arrive during the merge" with scenarios {
  with_tool(() => {
    _ = run_command("scan january.mbox --save jan.ull")
    process = start_command("merge jan.ull - --save a")
    scenarios.wait(1s)
    stdout = run_command("scan february.mbox --save a").stdout
    process.type_bytes(read_file_bytes("jan.ull") else panic("it was just saved"))
    process.close_input()
    expect process.wait_for_exit(1m) == 1 and process.stdout() == ""
    expect run_command("merge a").stdout == stdout
  })
}

// Failures and races

test "a file that can't be saved is reported before any mail is read" with scenarios {
  with_tool(() => {
    expect run_command("scan january.mbox --save nowhere/a")
      == refusal("nowhere/a: no such file or folder")
  })
}

test "the registers are saved even if nobody reads the report" with scenarios {
  with_tool(() => {
    process = start_command("scan january.mbox --save a")
    process.close_output()
    expect process.wait_for_exit(1m) == 141
    expect run_command("merge a").stdout == run_command("scan january.mbox").stdout
  })
}

test "whatever fails, the saved registers are the old ones or the new ones" with scenarios {
  with_tool(() => {
    _ = run_command("scan january.mbox --save a")
    check_all_or_nothing("scan february.mbox --save a", reads: ["merge a"])
  })
}

test "whatever fails, a merge leaves the old registers or the new ones" with scenarios {
  with_tool(() => {
    _ = run_command("scan january.mbox --save a")
    _ = run_command("scan february.mbox --save b")
    _ = run_command("merge a --save all")
    check_all_or_nothing("merge a b --save all", reads: ["merge all"])
  })
}

test "two runs that share a saved file act as if one ran after the other" with scenarios {
  other = each("scan january.mbox february.mbox --save a", "merge a")
  with_tool(() => {
    _ = run_command("scan january.mbox --save a")
    check_concurrent(other, "scan february.mbox --save a", reads: ["merge a"])
  })
}

test "of two merges into one file, the second doesn't lose the first's counts" with scenarios {
  set_time_limit(120s)
  is_new = each(false, true)
  with_tool(() => {
    _ = run_command("scan january.mbox --save old")
    _ = run_command("scan - --save b", input: message())
    _ = run_command("scan february.mbox --save c")
    if not is_new { _ = run_command("merge old --save all") }
    check_concurrent("merge old b --save all", "merge old c --save all")
  })
}
