// The rules for the playback that `play` writes:
// - It never goes over the cartridge, even with --replace.
// - A stream, a pipe or a device is written directly, since that replaces nothing.
// - A file is replaced only if it's empty, or with --replace, and is written whole or not at all.
//
// Breaking one is bad input. A write that fails is lost output.
part of main

import cli
import file_changes
import io
import tasks
import ../failure { stop }
import ../stopping

// This comes before the cartridge is read.
fn check_playback_name(out: cli.FileOrDash, cartridge: cli.File) {
  claim if succeeds and out.path() is some(path) { was_found_apart(cartridge, path) }

  if out.file() is some(file) { refuse_to_replace_inputs([cartridge], file) }
}

// Whether it's a new name or an ordinary file, and not something that's written directly.
fn is_saved_whole(path: Path) -> Bool {
  claim if succeeds and not result { was_found_direct(path) }

  not is_open_stream(path) and (io.stat(path)?.kind else :file) == :file
}

// It was an open stream, or something such as a pipe or a device, so writing to it replaces
// nothing.
spec fn was_found_direct(path: Path) -> Bool {
  is_open_stream(path) returned true
    or any io.stat(looked_at) returned some(found) { looked_at == path and found.kind != :file }
}

spec fn was_found_vacant(path: Path) -> Bool {
  any io.stat(looked_at) returned found {
    looked_at == path and (found is none or found?.size == 0)
  }
}

// An earlier playback can't be told from a drawing, so what the file holds makes no difference.
fn refuse_to_replace_nonempty_file(path: Path) {
  claim if succeeds { was_found_vacant(path) }

  found = io.stat(path) catch e { stop(:bad_input, e.unquoted()) }
  if found is some(file) and file.size != 0 {
    stop(
      :bad_input,
      "writing {path} would replace a file that isn't empty. Give a new name, or --replace",
    )
  }
}

// Nothing can stop a sync, so each has to be short.
const max_unsynced_bytes = 32 << 20

// A file gets the whole playback, or else its folder is left as it was, even after a signal.
fn write_playback(out: Path?, may_replace: Bool, fill: fn(fn([u8]) fails io.Error) fails io.Error) {
  path = out else return io.save_or_print(none, fill)
  if not is_saved_whole(path) { return io.save_or_print(path, fill) }

  if not may_replace { refuse_to_replace_nonempty_file(path) }
  stopping.cancel_at_signal(() => file_changes.save_by_writer(path, f: (edit file) => {
    var synced = 0
    fill(bytes => {
      if not tasks.yield_now() { fail io.error(path, :canceled) }
      file.add(bytes)
      if file.position() - synced >= max_unsynced_bytes {
        file.sync()
        synced = file.position()
      }
    })

    // Playing takes a while, so a file may have turned up since the name was first looked at.
    file.sync()
    if not may_replace { refuse_to_replace_nonempty_file(path) }
  }))
}
