// The guards that several outputs share. Which of them an output gets, and when, is in its own
// file: cartridge_file.stet, map_file.stet, playback_file.stet or demo_files.stet.
part of main

import cli
import io
import system { Disk }
import unix { Terminal }
import ../failure { Trouble, stop }
import ../rom

// ## Keeping the inputs

spec fn was_found_apart(input: cli.File, output: Path) -> Bool {
  any io.is_same_file(first, second) returned is_same {
    first == input.path() and second == output and not is_same
  }
}

// A name that can't be looked up may well be an input's, so that's bad input.
fn refuse_to_replace_inputs(inputs: [cli.File], output: cli.File) {
  claim if succeeds {
    every input in inputs { was_found_apart(input, output.path()) }
  }

  for input in inputs {
    is_same = io.is_same_file(input.path(), output.path()) catch e {
      stop(:bad_input, e.unquoted())
    }

    if is_same {
      stop(:bad_input, "writing {output.text()} would replace {input.text()}")
    }
  }
}

// ## Keeping clear of the report

// Whether it's a name, such as /dev/stdout, for a stream that's already open. Those are the links
// that a save doesn't follow, so it never replaces the file that the shell may have put behind one.
fn is_open_stream(path: Path) -> Bool {
  claim if succeeds and result {
    Disk.save_target(path) returned :same
      and any io.stat_no_follow(looked_at) returned some(found) {
        looked_at == path and found.kind == :link
      }
  }

  io.stat_no_follow(path)?.kind == :link and Disk.save_target(path) is :same
}

fn standard_output() -> Path { "/dev/stdout" }
fn null_device() -> Path { "/dev/null" }

// It wasn't standard output, or else it was /dev/null, which keeps nothing.
spec fn was_found_apart_from_report(path: Path) -> Bool {
  io.is_same_file(path, standard_output()) returned false
    or io.is_same_file(path, null_device()) returned true
}

fn leads_to_report(path: Path) -> Bool {
  claim if succeeds and not result { was_found_apart_from_report(path) }

  if io.is_same_file(path, null_device()) and not is_open_stream(path) { return false }

  // /dev/tty is a device of its own, but it writes to the terminal.
  io.is_same_file(path, standard_output())
    or (Terminal.is_terminal(:output) and io.is_same_file(path, "/dev/tty"))
}

fn refuse_to_mix_with_report(path: Path, if_lookup_fails: Trouble) {
  claim if succeeds { was_found_apart_from_report(path) }

  is_mixed = leads_to_report(path) catch e { stop(if_lookup_fails, e.unquoted()) }
  if is_mixed {
    stop(:bad_input, "{path} leads to standard output, where the report goes")
  }
}

// ## Keeping every file that isn't a cartridge

// There was no ordinary file there, or else what it held was nothing, or began as a cartridge does.
spec fn was_found_replaceable(path: Path) -> Bool {
  (any io.stat(looked_at) returned found { looked_at == path and found?.kind != :file })
    or any io.open(opened) returned file {
      opened == path and any io.File.read_exact(source, at, size) returned start {
        source.name == file.name
          and at == 0
          and ((size == 1 and start is none) or start is some(['S', 'T', 'I', 'L', 1]))
      }
    }
}

fn is_empty_or_cartridge(path: Path) -> Bool {
  file = io.open(path)
  file.read_exact(0, 1) is none
    or (file.read_exact(0, rom.signature.size) is some(start) and start == rom.signature)
}

// Why `compile` mustn't replace what's there, or none if it may. Writing to a device or a pipe
// replaces nothing, so those aren't read. A file that can't be read may be anything, so it's kept.
fn objection_to_replacing(path: Path) -> Text? {
  claim if result is none { was_found_replaceable(path) }

  found = io.stat(path) catch e { return e.unquoted() }
  if found?.kind != :file { return none }

  is_replaceable = is_empty_or_cartridge(path) catch _ { false }
  if is_replaceable { none } else { "writing {path} would replace a file that isn't a cartridge" }
}
