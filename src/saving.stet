// Keeps a career in a file. The tour is the same for the same seed and orders, so only those are
// saved, and loading plays them again. No file can then hold a state that breaks the rules.
import bytes { Bytes }
import io
import ./career { Career }
import ./orders { Order }

// `points` and `cash` show whether playing the orders again led to the same career.
data Saved { seed: u64, orders: List<Order>, points: Int, cash: Int }

Saved is Bytes { is_saved = true }

pub table Problem | message: LogLine {
  unreadable      | "that file isn't a saved career"
  different_rules | "that career doesn't replay as it was saved, so it's damaged or from another version"
  different_seed  | "that career was started with another seed"
  changed         | "another game has changed that file, so the last command wasn't saved"
}

// `contents` is what this run last read or wrote, or none if there was no file.
pub type SaveFile { path: Path, contents: List<u8>? }

pub fn open(path: Path) -> SaveFile {
  contents = io.read(path) catch io.Error { reason: :missing, .. } {
    return SaveFile { path, contents: none }
  }

  SaveFile { path, contents }
}

// Returns none if nothing has been saved yet.
pub fn SaveFile.load(self, seed: u64?) -> Career? {
  saved = bytes.try_decode<Saved>(try @contents) else fail Problem.unreadable
  if seed is some(asked) and asked != saved.seed { fail Problem.different_seed }

  var career = Career.new(saved.seed)
  for order in saved.orders {
    career.obey(order, is_replay: true) catch _ { fail Problem.different_rules }
  }

  if career.points() != saved.points or career.account.balance != saved.cash {
    fail Problem.different_rules
  }

  career
}

// Writes the career if it has changed or its file has gone, but never over what another run has
// saved meanwhile.
pub fn SaveFile.save(edit self, career: Career) {
  contents = bytes.encode(Saved {
    seed: career.seed,
    orders: career.journal,
    points: career.points(),
    cash: career.account.balance,
  })

  if contents == @contents and not @is_missing() { return }

  io.update(@path, found => {
    if found is not none and found != @contents { fail Problem.changed }
    contents
  })

  @contents = contents
}

// A link that leads nowhere holds no career, and nor does a folder.
fn SaveFile.is_missing(self) -> Bool { io.stat(@path)?.kind is none | some(:folder) }
