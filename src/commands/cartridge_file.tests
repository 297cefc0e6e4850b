// What the cartridge may replace, and what a failure leaves.
import file_details
import server/scenarios { check_all_or_nothing, read_file_bytes, run_command, write_file }
import ../rom
import ./harness { contents, not_a_cartridge, with_tool }

test "a forgotten output name doesn't cost a drawing" with scenarios {
  with_tool(() => {
    lamp = read_file_bytes("lamp.gif")
    expect run_command("compile -o lamp.gif wave.gif") == not_a_cartridge("lamp.gif")
    expect read_file_bytes("lamp.gif") == lamp
  })
}

test "notes that only begin with STIL are kept" with scenarios {
  notes = each("STILL LIFE\n", "STIL cut short", "STIL")
  with_tool(() => {
    write_file("notes", notes)
    expect run_command("compile wave.gif -o notes") == not_a_cartridge("notes")
    expect scenarios.read_file("notes") == notes
  })
}

test "a damaged cartridge is replaced" with scenarios {
  with_tool(() => {
    write_file("old.cart", "STIL\x01 cut short")
    result = run_command("compile wave.gif -o old.cart")
    expect result.exit_code == 0 and result == run_command("compile wave.gif -o new.cart")
    expect contents("old.cart") == contents("new.cart")
  })
}

test "compile replaces just a file that's empty or begins with STIL and the version" (
  rest: List<u8>,
) with scenarios {
  start = each("", "S", "STI", "STIL", "STIL\x01", "STIL\x02", "stil", " STIL", "GIF89a")
  had = concat([start, rest])
  out = each("old", "link")
  with_tool(() => {
    write_file("old", had)
    file_details.make_symlink("old", "link")
    result = run_command("compile wave.gif -o {out}")
    has = contents("old")
    if had.is_empty() or had.starts_with("STIL\x01") {
      expect result.exit_code == 0 and rom.decode(has).width == 3
    } else {
      expect result == not_a_cartridge(out) and has == had
    }
  })
}

test "a file that can't be read isn't replaced, whatever it holds" with scenarios {
  had = each("", "STIL", "STIL\x01", "ideas")
  with_tool(() => {
    write_file("old", had)
    file_details.chmod("old", 0o200)
    expect run_command("compile wave.gif -o old") == not_a_cartridge("old")
    file_details.chmod("old", 0o600)
    expect scenarios.read_file("old") == had
  })
}

test "whatever fails, a cartridge is written whole or not at all" with scenarios {
  with_tool(() => check_all_or_nothing("compile wave.gif -o c"))
}
