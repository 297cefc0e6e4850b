// Compiles a scene to a cartridge.
import ./cartridge { Cartridge, WriteBudget }
import ./linker
import ./load { Load }
import ./program { Schedule, max_entries }
import ./scene { Scene }

pub type PaletteSize = Int where 1 <= it <= max_entries
pub data Limits { entries: PaletteSize, writes: WriteBudget }

// What it takes to show some histories exactly: an entry each, and the writes in the busiest frame.
pub data Needs { entries: Size, writes: Size }

pub fn Needs.of(histories: [Schedule]) -> Needs {
  Needs { entries: histories.size, writes: Load.of(histories).peak() }
}

pub fn Needs.fit(self, limits: Limits) -> Bool {
  @entries <= limits.entries and @writes <= limits.writes
}

pub data Compiled { cartridge: Cartridge, needs: Needs }

pub data DoesNotFit { needs: Needs }

pub fn compile(scene: Scene, limits: Limits) -> Compiled {
  needs = Needs.of(scene.histories)
  if not needs.fit(limits) { fail DoesNotFit { needs } }

  linked = linker.link(scene.histories)
  cartridge = Cartridge {
    width: scene.width,
    height: scene.height,
    frame_time: scene.frame_time,
    write_budget: limits.writes,
    program: linked.program,
    picture: scene.history_of.map(id => linked.entry_of[id]),
  }

  Compiled { cartridge, needs }
}
