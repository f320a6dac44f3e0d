import file_details
import system { FakeDisk }

with Fs, Disk, FileInfo, FileControl = FakeDisk.new()

test "what takes a link's place after the tree was listed isn't removed" {
  top = io.Folder.open_or_create("top")
  if each(true, false) {
    top.save("config", "just arrived")
  } else {
    file_details.make_symlink_below(top, "config", "another")
  }

  expect remove_link(top, "config", "cfg") fails io.Error { reason: :changed, .. }
  expect top.exists("config")
}
