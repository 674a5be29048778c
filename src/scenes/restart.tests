// Kills, failing disks and restarts, and other runs or people at work in the same tree.
import server/scenarios {
  CommandResult, check_all_or_nothing, check_concurrent, main_host, read_file, run_command,
  write_file,
}
import ./scene {
  interrupt_apply, interrupt_sample_at, kill_sample_at, max_operations, new_tree, old_tree, sample,
  snapshot, traded_tree, with_tree,
}

test "two runs at once act as if one ran after the other" with scenarios {
  second = each("apply sample.patch", "apply other.patch", "recover")
  with_tree(() => check_concurrent("apply sample.patch", second))
}

test "a file that someone creates during a run is never overwritten" with scenarios {
  operation = each(1..=max_operations)
  with_tree(() => {
    is_written = interrupt_sample_at(operation, _ => write_file("new/y", "mine\n"))
    expect read_file("new/y") == if is_written { "mine\n" } else { "new\n" }
  })
}

test "whatever fails, the next run leaves the old tree or the new one" with scenarios {
  (name, patched) = each(("sample", new_tree), ("trade", traded_tree))
  with_tree(() => {
    result = simulate(() => run_command("apply {name}.patch"))
    expect run_command("recover").exit_code == 0
    main_host().power_loss()
    expect snapshot() == patched or (snapshot() == old_tree and result.exit_code != 0)
    if result.exit_code == 2 { expect snapshot() == old_tree }

    expect run_command("apply {name}.patch").exit_code == 0
    expect snapshot() == patched
  })
}

test "a recovery can be cut short too" with scenarios {
  with_tree(() => check_all_or_nothing("apply sample.patch", reads: [
    "recover", "apply sample.patch",
  ]))
}

test "a restart finishes the installation, and keeps an edit to a file that was installed"
    with scenarios {
  with_tree(() => {
    interrupt_apply()
    write_file("src/x", "mine\n")
    expect run_command("recover") == CommandResult {
      stdout: "nothing is left to install\n",
      stderr: "whole: finished an installation that was cut short\n",
    }

    expect snapshot() == ["new/y=new|", "src/x=mine|"]
  })
}

test "a restart stops, and touches nothing, rather than overwrite or install the wrong thing"
    with scenarios {
  (path, contents, message) = each(
    ("new/y", "mine\n", "new/y has been edited"),
    ("old/z", "mine\n", "old/z has been edited"),
    ("src/x", "top\na\nb\nc\n", "src/x has been put back"),
    (".whole-staging/files/new/y", "junk", "what was staged is damaged"),
    (".whole-staging/intent", "junk", "what was staged is damaged"),
  )
  with_tree(() => {
    interrupt_apply()
    write_file(path, contents)
    before = snapshot()
    result = run_command(each("recover", "apply other.patch", "apply -n other.patch"))
    expect result.exit_code == 3 and result.stderr.contains(message)
    expect snapshot() == before
  })
}

test "the installation goes on once an edited file is moved aside" with scenarios {
  with_tree(() => {
    interrupt_apply()
    write_file("new/y", "mine\n")
    expect run_command("recover").exit_code == 3
    _ = main_host().edit_disk(disk => disk.files.swap_remove("new/y"))
    expect run_command("recover").exit_code == 0
    expect snapshot() == new_tree
  })
}

test "whoever gives up on an installation is told where the staged files are" with scenarios {
  with_tree(() => {
    interrupt_apply()
    write_file("new/y", "mine\n")
    expect run_command("recover").stderr.contains("rename .whole-staging, which has the files")
    expect read_file(".whole-staging/files/new/y") == "new\n"
  })
}

test "wherever a run is killed, what someone then writes survives the restart" with scenarios {
  (operation, path) = (each(1..=max_operations), each("src/x", "new/y", "old/z"))
  with_tree(() => {
    kill_sample_at(operation)
    write_file(path, "mine\n")
    before = snapshot()
    result = run_command("recover")
    expect read_file(path) == "mine\n"
    if result.exit_code == 0 {
      others = snapshot().filter(file => not file.starts_with(path))
      expect [old_tree, new_tree].any(
        tree => others == tree.filter(file => not file.starts_with(path))
      )
    } else {
      expect result.exit_code == 3 and result.stderr.contains("{path} has been edited")
      expect snapshot() == before
    }
  })
}

test "a restart that the disk stops says so, and the next one finishes" with scenarios {
  with_tree(() => {
    interrupt_apply()
    main_host().edit_disk(disk => disk.denied = [".whole-staging/files/new/y"])
    result = run_command(each("recover", "apply other.patch", "apply -n other.patch"))
    expect result.exit_code == 3 and result.stderr.contains("denied; mend that")

    main_host().edit_disk(disk => disk.denied = [])
    expect run_command("recover").exit_code == 0 and snapshot() == new_tree
  })
}
