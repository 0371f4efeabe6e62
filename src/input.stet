// One of a study's files, held open so that a run can tell whether it has changed.
import io

pub type Input { pub readonly file: io.File, pub readonly opened: io.Stat }

pub fn Input.open(path: Path) -> Input {
  file = io.open(path)
  opened = file.stat()
  Input { file, opened }
}

// Whether the system has said that the file still has the size and the time that it was opened
// with. An earlier time is a change too, since `cp -p` gives a file the time of its source.
pub spec fn Input.was_found_unchanged(self) -> Bool {
  any io.File.stat(file) returned now {
    identical(file, @file) and (now.size, now.modified) == (@opened.size, @opened.modified)
  }
}

pub fn Input.fail_if_changed(self) {
  claim if succeeds { @was_found_unchanged() }

  now = @file.stat()
  if now.size != @opened.size or now.modified != @opened.modified { fail @file.error(:changed) }
}
