// Decides what --out may be, and saves the network there, all at once or not at all.
import file_changes { Writer }
import file_details
import io
import ./failure { Failure }
import ./network_file { signature }

// What --out leads to. A device, a pipe and a folder each count as not a file.
type Destination = nothing_yet | old_file | not_a_file

table Refusal      | message: Str {
  holds_the_report | "is also where the report goes"
  not_a_network    | "would overwrite a file that isn't a compressed road network"
  not_its_own_name | "can't be replaced all at once by that path, so give the file's own name"
}

pub fn save(out: Path, file: [u8]) fails Failure {
  claim never uses files except [files.read, io.save, file_changes.save_by_writer, Writer.add]

  // Nothing is written but --out, and only once it has passed the check.
  claim before io.save(path, _, _) { path == out and check_destination(out) returned _ }
  claim before file_changes.save_by_writer(path, _, _) {
    path == out and check_destination(out) returned _
  }

  // What's written is these bytes, once, and nothing else.
  claim before io.save(_, bytes, _) { bytes == file }
  claim before Writer.add(_, bytes) { bytes == file }
  claim io.save.calls.size + Writer.add.calls.size <= 1
  claim if succeeds {
    io.save returned _ or (Writer.add returned _ and file_changes.save_by_writer returned _)
  }

  write(out, check_destination(out), file) catch e {
    fail match e {
      Refusal(refusal) => Failure { exit: :cannot_start, message: "--out {refusal.message}" }
      io.Error(reason) => Failure { exit: :output_lost, message: "{reason}" }
    }
  }
}

// Refuses a place where saving the network would destroy something, or the report would spoil it.
fn check_destination(out: Path) -> Destination fails Refusal | io.Error {
  // This comes first, so that the last look at the path is the one that decides how it's written.
  holds_the_report = io.is_same_file(out, "/dev/stdout") or io.is_same_file(out, "/dev/stderr")
  existing = io.stat(out) else return :nothing_yet
  if existing.kind is :char_device { return :not_a_file }  // A terminal or /dev/null keeps nothing.
  if holds_the_report { fail Refusal.holds_the_report }
  if existing.kind is not :file { return :not_a_file }

  // Compression can't be undone, and nothing shows which file piped samples came from.
  if existing.size > 0 and not begins_as_a_network(out) { fail Refusal.not_a_network }
  if is_link_that_saves_refuse(out) { fail Refusal.not_its_own_name }
  :old_file
}

fn begins_as_a_network(path: Path) -> Bool fails io.Error {
  io.open(path).read_exact(0, signature.size) is some(start) and start == signature.bytes
}

// A save won't follow some links, such as /proc/self/fd/3. It fails with `denied`, as it does for a
// read-only file, where another name wouldn't help. Only resolve_link tells the two apart. Where
// the link leads isn't used, so that a message names the path that the user gave.
fn is_link_that_saves_refuse(path: Path) -> Bool fails io.Error {
  _ = file_details.resolve_link(path) catch io.Error { reason: :denied, .. } { return true }
  false
}

fn write(out: Path, destination: Destination, file: [u8]) fails Refusal | io.Error {
  // There's no network here to lose, so it's safe that io.save writes a device in place.
  if destination is :not_a_file { return io.save(out, file) }

  replace_file(out, file) catch io.Error { reason: :invalid, .. } {
    if destination is :old_file { fail Refusal.not_its_own_name }

    // There's no file whose own name the user could give, and a new one could be left half written.
    // So this reports what the check found, which is that the path leads to nothing.
    fail io.error(out, :missing)
  }
}

// Fails with `invalid` for a path that io.save would write in place, such as /dev/fd/3.
// io.save_with does that too, but a claim can't see which bytes it's given.
fn replace_file(path: Path, file: [u8]) fails io.Error {
  file_changes.save_by_writer(path, (edit writer) => writer.add(file))
}
