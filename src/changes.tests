import system { FakeDisk }
import ./entries { Entry, Standing }

with Fs, Disk, FileInfo, FileControl = FakeDisk.new()

test "a file that takes the new name after the plan was made isn't replaced" {
  Fs.files["top/cfg"] = "old".bytes
  Fs.files["top/config"] = "just arrived".bytes
  entry = Entry { name: "cfg", standing: each(Standing.free, Standing.needed("mentioned")) }
  change = Change { entry, new_name: "config", problem: :abbreviated }
  expect make(io.Folder.open_to_edit("top"), "", change) fails io.Error { reason: :exists, .. }
  expect io.read_text("top/cfg") == "old"
  expect io.read_text("top/config") == "just arrived"
}
