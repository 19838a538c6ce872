// Where the result goes, and what -o may replace.
import file_details
import io
import ./failure { Failure }

// The file that -o names, or else standard output. It's none of the inputs.
pub type Destination { path: Path? }

// An input with no path is standard input. Which file that's redirected from can only be told
// before it's read, so call this first.
pub fn Destination.new(path: Path?, inputs: [Path?]) -> Destination {
  if path is some(out) and inputs.any(input => is_same_file(input, out)) {
    fail Failure(:refused_output, "--out is one of the inputs")
  }

  Destination { path }
}

// What a result may be saved over, among the files that aren't inputs.
pub type Replaces = any_file | nothing_to_lose

pub fn Destination.write(self, text: Str, replaces: Replaces) {
  {
    if replaces == :nothing_to_lose and @path is some(out) {
      save_without_loss(out, text)
    } else {
      io.save_or_print(@path, add => add(text))
    }
  } catch io.Error(e) {
    fail Failure(:write_failed, "{e}")
  }
}

fn is_same_file(input: Path?, out: Path) -> Bool {
  from = stat_input(input) else return false
  existing = io.stat(out) catch e { fail Failure(:write_failed, "{e}") }
  existing?.is_same_file(from) == true
}

fn stat_input(path: Path?) -> io.Stat? {
  if path is some(named) {
    return io.stat(named) catch e { fail Failure(:unreadable_input, "{e}") }
  }

  if Stdin.stat_file() is :ok(redirected) { redirected } else { none }
}

// A file has nothing to lose if it's empty, or already holds this text.
fn save_without_loss(out: Path, text: Str) {
  taken =
    Failure(:refused_output, "{out.display()} already exists: remove it or choose another name")
  if io.stat(out) is some(existing) {
    if existing.kind != :file or is_stream(out) { return io.save_or_print(out, add => add(text)) }

    // This much can be told even of a file that's huge, or can't be read or replaced.
    if existing.size != 0 and existing.size != text.size { fail taken }
  }

  io.update(out, f: held => {
    if held is some(bytes) and not bytes.is_empty() and bytes != text.bytes { fail taken }
    copy text.bytes
  })
}

// Whether a path names a stream that's already open, or is a link to such a name. A stream may lead
// to a file, but io.save_or_print never replaces that.
fn is_stream(path: Path) -> Bool {
  if is_descriptor(path.display()) { return true }
  file_details.metadata(path, follow: false)?.kind == :link
    and is_descriptor(file_details.link_target(path))
}

fn is_descriptor(name: [u8]) -> Bool {
  number = name.strip_prefix("/dev/fd/") else name.strip_prefix("/proc/self/fd/")
  name == "/dev/stdout" or name == "/dev/stderr" or number?.parse_digits(10) is not none
}
