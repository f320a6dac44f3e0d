// Nobody else may read the record.
import file_details
import io
import server/scenarios { main_host, run_command, write_file }
import ./machine { command, set_mode, with_older_record, with_tree }

// Returns the owner and the mode of the record, and of each unfinished save of it.
fn record_access() -> List<(Int, Int)> {
  main_host().run_function(() => {
    top = io.Folder.open_to_read("top")
    top.list_names()
      .filter(name => name.contains(".sayable"))
      .filter_map(name => file_details.metadata_in(top, name))
      .map(file => (file.user, file.mode))
  })
}

test "nobody else may read or write the record" with scenarios {
  with_tree([("private/bank.txt", "PIN=4821"), ("cfg.txt", "")], () => {
    set_mode("top/private", 0o700)
    expect run_command("{command} --ignore private").exit_code == 0
    expect record_access() == [(0, 0o600)]
  })
}

test "whatever fails, all that's written of the record is for her alone" with scenarios {
  set_time_limit(120s)
  with_tree([("cfg", "")], () => {
    main_host().edit_disk(disk => { disk.default_umask = 0 })
    simulate(() => { _ = run_command(command) })
    expect record_access().all(access => access == (0, 0o600))
  })
}

test "any save makes the record hers alone, whatever the umask and whoever had it" with scenarios {
  (umask, owner, mode) = (each(0, 0o022, 0o277, 0o777), each(0, 1000), each(0o644, 0o666))
  with_older_record(() => {
    write_file("top/db", "")
    main_host().run_function(() => file_details.chown("top/.sayable", owner, owner))
    set_mode("top/.sayable", mode)
    main_host().edit_disk(disk => { disk.default_umask = umask })
    expect run_command(each(command, "top --undo 1 --keep config.sqlite")).stdout != ""
    expect record_access() == [(0, 0o600)]
  })
}
