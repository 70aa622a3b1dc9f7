// Saves the corrections that were learned, in a new file. No existing file is ever changed.
import io
import ./corrections { Corrections }
import ./learning { Learned }
import ./messages { remark }
import ./stations { Network }

pub data NotSaved { cause: io.Error }

// The save failed, and the disk won't show whether the file is there.
pub data MaybeSaved { cause: io.Error }

// The save would refuse a name that's taken too, but only after all the work of learning.
pub fn check_is_free(path: Path) {
  is_taken = io.exists(path) catch cause { fail NotSaved { cause } }
  if is_taken { fail NotSaved { cause: io.error(path, :exists) } }
}

fn save_whole(path: Path, text: Str) {
  claim io.save_new.calls.size == 1
  claim before io.save_new(to, data, _) { to == path and data == text.bytes }

  io.save_new(path, text) catch cause {
    if cause.reason is :exists { fail NotSaved { cause } }

    // A save can fail in its last sync, when the file is already there and whole. That file stays,
    // since removing it by name could remove someone else's.
    found = io.read_text(path) catch e {
      if e.reason is :missing | :not_folder | :invalid { fail NotSaved { cause } }
      fail MaybeSaved { cause }
    }

    if found != text { fail NotSaved { cause } }
    remark("the corrections were written, but a power cut may lose them: {cause}")
  }
}

// Returns the corrections as they read back from the text that was saved.
pub fn save_learned(learned: Learned, network: Network, path: Path) -> Corrections {
  claim if succeeds {
    any save_whole(_, text) returned _ { identical(result, corrections.parse(text, network)) }
  }

  text = learned.file_text(network)
  saved = corrections.parse(text, network) catch _ { panic("what's written can be read") }
  save_whole(path, text)
  saved
}
