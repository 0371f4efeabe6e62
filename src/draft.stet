// Saves a file all or nothing, as io.save does, but lets several cores write it and sync it.
import file_details
import io
import system { Disk }

// Passes `fill` a hidden file beside `out`, and then syncs that and puts it in place. Returns
// false, having done nothing, unless `out` is a plain file or a new name that can be saved in this
// way.
pub fn save_with<E>(out: Path, fill: fn(io.File) fails E | io.Error) -> Bool {
  name = plain_file_name(out) else return false
  :ok(folder) = Disk.open_to_change(:path(out)) else return false
  :ok(handle) = Disk.draft(folder, name, :writable, none) else return false
  file = io.File.of(handle, out.display())
  {
    fill(file)
    file.sync()
    match Disk.publish(file.handle, false, false) {
      :done => {}
      :failed(reason) => fail file.error(reason)
      else => fail file.error(:other)
    }
  } catch failure {
    _ = Disk.unlink(file.handle)  // If this fails too, the next save removes the file.
    fail failure
  }

  io.sync_parent(out)
  true
}

fn plain_file_name(out: Path) -> List<u8>? {
  found = file_details.metadata(out, follow: false) catch _ { return none }
  shown = out.display()
  name = (try out.name()).bytes
  is_special = ["/dev/", "/proc/", "/sys/"].any(folder => shown.starts_with(folder))
  is_plain = (found?.kind else :file) == :file and not is_special and shown.bytes.ends_with(name)
  if is_plain { name } else { none }
}
