// The screens about the player's own affairs.
import unicode
import ./calendar { Surface }
import ./career { Career, living_cost }
import ./coaching { Coach }
import ./money { dollars }
import ./travel { Style }
import ./words { ordinal, section, signed }

pub fn status_page(career: Career) -> Text {
  player = career.player()
  place = if career.location.town is some(town) { "In {town}" } else { "At home" }
  section("Player", [
    "{player.name} of {player.home.title}, {player.age}. {place}, with {career.coach.title}, and traveling {career.style.name}.",
  ])
    + section("Ranking", ["{ordinal(career.rank())}, with {words.points_text(career.points())}."])
    + section(
      "Game",
      Surface.all.map(surface => skill_text(career, surface))
        + ["Form is {form_word(player.form)}."],
    )
    + section("Body", [words.body_text(player.body)])
    + section("Cash", [
      "{dollars(career.account.balance)}. A week at home costs {dollars(living_cost + career.coach.fee)}, and the league would pay {dollars(career.league_fee(career.week()))}.",
    ])
}

fn skill_text(career: Career, surface: Surface) -> Text {
  skill = career.player().skill(surface)
  better = career.tour.players.count(rival => rival.skill(surface) > skill)
  practice = career.player().practice[Int(surface)] / 100
  "On {surface.name}, the {ordinal(better + 1)} best on the tour (skill {skill}, {practice} of it from training)."
}

fn form_word(form: Int) -> Str {
  if form > 15 { "good" } else if form < -15 { "poor" } else { "steady" }
}

fn marked(name: Str, is_current: Bool) -> Text { "{name}{if is_current { "*" } else { "" }}" }

pub fn coaches_page(career: Career) -> Text {
  var rows: List<List<Text>> = [
    ["Kind", "To sign", "A week", "Trains up to", "In matches", "Works"],
  ]
  for coach in Coach.all {
    works = if coach == :nobody {
      ""
    } else if coach.travels {
      "anywhere, on your fares"
    } else {
      "at home"
    }

    rows.push([
      marked(coach.name, coach == career.coach),
      dollars(coach.signing_fee()),
      dollars(coach.fee),
      signed(coach.ceiling),
      signed(coach.guidance),
      works,
    ])
  }

  unicode.format_table(rows, [:left, :right, :right, :right, :right])
    + "A lead of 100 in skill wins two matches in three. To hire, type coach KIND.\n"
}

pub fn styles_page(career: Career) -> Text {
  var rows: List<List<Text>> = [["Style", "10,000 km", "Fatigue", "Hotel week", "Fatigue"]]
  for style in Style.all {
    rows.push([
      marked(style.name, style == career.style),
      dollars(style.fare(10_000)),
      signed(10_000 / style.km_per_fatigue),
      dollars(style.hotel),
      signed(style.hotel_fatigue),
    ])
  }

  unicode.format_table(rows, [:left, :right, :right, :right, :right])
    + "To change, type travel STYLE.\n"
}
