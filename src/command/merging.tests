// What `merge` makes of its inputs. save_option.tests has what it may replace.
import server/scenarios { CommandResult, read_file_bytes, run_command, write_file }
import ../census { Census }
import ../main { refusal, with_tool }
import ../saved

test "merging saved runs in any order gives what one run gives" with scenarios {
  with_tool(() => {
    whole = run_command("scan january.mbox february.mbox --save whole")
    expect whole.exit_code == 0
    expect run_command("scan january.mbox --save a").exit_code == 0
    expect run_command("scan february.mbox --save b").exit_code == 0
    for inputs in ["a b", "b a", "b a b whole"] {
      expect run_command("merge {inputs} --save merged") == CommandResult { stdout: whole.stdout }
      expect read_file_bytes("merged") == read_file_bytes("whole")
    }

    expect run_command("merge a -", input: read_file_bytes("b") else []).stdout == whole.stdout
  })
}

test "a merge prints and saves nothing unless every file is whole" with scenarios {
  with_tool(() => {
    _ = run_command("scan january.mbox --save a")
    file = read_file_bytes("a") else panic("it was just saved")
    write_file("short", file[..file.size - 1])
    write_file("long", concat([file, "\n"]))
    expect run_command("merge a short --save b")
      == refusal("short: the saved registers are cut short")
    expect run_command("merge a long --save b") == refusal("long: the saved registers are damaged")
    expect run_command("merge a january.mbox --save b")
      == refusal("january.mbox: not a file of saved registers")
    expect read_file_bytes("b") is none
  })
}

// Saves an empty census as if it had been counted with a people file.
pub fn save_with_fingerprint(name: Str, byte: u8) {
  var file = List<u8>()
  saved.write(Census.new(), [byte; 32], piece => file.extend(piece))
  write_file(name, file)
}

test "a merge refuses the first file that was counted differently" with scenarios {
  with_tool(() => {
    _ = run_command("scan january.mbox --save plain")
    save_with_fingerprint("a", 1)
    save_with_fingerprint("b", 2)
    expect run_command("merge a a --save again").exit_code == 0
    for (inputs, odd) in [("a again b plain", "b"), ("again plain", "plain"), ("plain a b", "a")] {
      expect run_command("merge {inputs} --save out")
        == refusal("{odd}: saved with a different people file")
      expect read_file_bytes("out") is none
    }
  })
}
