// The rules, as the user is told them.
import unicode
import ./career { overdraft_limit, withdrawal_fine }
import ./money { dollars }
import ./players { retirement_age }
import ./ranking { results_counted }
import ./tiers { Stage, Tier, first_round }
import ./tour { deadline_weeks }
import ./words { section }

pub fn rules_page() -> Text {
  ranking =
    "Your points are the total of your best {results_counted} results from the last 52 weeks. "
      + "A tie goes to the best single result, then to fewer events, then to a fixed lot."
  entry =
    "Entries close {deadline_weeks} weeks ahead, on that Monday's rankings. From the top down, "
      + "each player gets their first choice that still has room. The best ranked are in the "
      + "main draw, and the rest must qualify. Pulling out after the deadline costs "
      + "{dollars(withdrawal_fine)}, unless you're hurt. A withdrawal moves the rest of that "
      + "list up, but nobody who was turned down gets back in."
  body = "Matches and journeys are tiring. Fatigue weakens you and brings aches, and playing on "
    + "an ache can put you out for weeks. Rest works best at home. Training raises your "
    + "skill, which fades without it."
  ending = "Climb as high as you can before you retire at {retirement_age}. The career ends sooner "
    + "if a week leaves you more than {dollars(overdraft_limit)} overdrawn."
  section("Ranking", [ranking])
    + section("Entry", [entry])
    + section("Body", [body])
    + section("The aim", [ending])
    + "\n{rewards_table()}"
}

fn rewards_table() -> Text {
  var rows: List<List<Text>> = [
    ["Points for", "W", "F", "SF", "QF", "R16", "Qual", "Q1 pays", "R1 pays", "W pays"],
  ]
  for tier in Tier.all {
    points = Stage.all.first_items(5).map(stage => "{tier.points(stage, has_qualified: false)}")
    bonus = tier.points(:title, has_qualified: true) - tier.points(:title, has_qualified: false)
    prizes =
      [Stage.qualifying_1, first_round(tier), :title].map(stage => dollars(tier.prize(stage)))
    rows.push(["{tier.title}"] + points + ["+{bonus}"] + prizes)
  }

  unicode.format_table(rows, [unicode.Align.left] + List.filled(9, unicode.Align.right))
}
