import system { FakeDisk }
import ./helpers { new_career }

fn file_with(orders: List<Order>, cash: Int) -> SaveFile {
  SaveFile {
    path: "career",
    contents: bytes.encode(Saved { seed: 1, orders, points: new_career.points(), cash }),
  }
}

test "a career only loads if its orders lead to what was saved" {
  set_time_limit(120s)
  expect file_with([:play_week], cash: 2650).load(none)?.account.balance == 2650
  expect file_with([:play_week], cash: 99_000).load(none) fails Problem.different_rules
  expect file_with([:withdraw(9)], cash: 3000).load(none) fails Problem.different_rules
}

type Game = first | second
type Step = look(Game) | change(Game) | delete

test "a save leaves the whole career in the file, unless another game's is there" (
  steps: List<Step>,
) with Fs, Disk, FileInfo, FileControl = FakeDisk.new() {
  var first = open("career")
  first.save(new_career)
  var files = [first, open("career")], careers = [new_career, new_career]

  // These are the orders that each game last saved, and those that the file should hold.
  var last_saved = [List<Order>(), List<Order>()], kept: List<Order>? = List<Order>()
  for step in steps {
    match step {
      :delete => {
        io.remove("career")
        kept = none
      }
      :look(game) | :change(game) => {
        at = Int(game)
        if step is :change(_) {
          careers[at].obey(:travel(if game == :first { :standard } else { :luxury }))
        }

        if kept is none or kept == last_saved[at] {
          expect files[at].save(careers[at]) succeeds
          last_saved[at] = careers[at].journal
          kept = careers[at].journal
        } else if careers[at].journal == last_saved[at] {
          expect files[at].save(careers[at]) succeeds
        } else {
          expect files[at].save(careers[at]) fails Problem.changed
        }
      }
    }

    expect bytes.try_decode<Saved>(Fs.files.get("career") else [])?.orders == kept
  }
}

test "a folder in the save's place doesn't pass for the save"
    with Fs, Disk, FileInfo, FileControl = FakeDisk.new() {
  var file = open("career")
  file.save(new_career)
  io.remove("career")
  io.make_folders("career")
  expect file.save(new_career) fails io.Error { reason: :is_folder, .. }
}
