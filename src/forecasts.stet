// Where the current plans lead, and what they leave in the bank, if last year's cuts hold and the
// player loses each first match.
import ./calendar { Week, events_in, tier_of }
import ./career { Career, Engagement, Itinerary, overdraft_limit }
import ./entries { Wish }
import ./prospects { prospect_in }
import ./tiers { first_round }
import ./travel { Location }

// Until a week's entries close, the plan supposes the first choice that the calendar allows.
pub fn planned_engagement(career: Career, week: Week) -> Engagement {
  // An event that would mean qualifying is only supposed if the player would play its qualifying.
  claim if result is :tournament(event) and career.is_open(week) {
    prospect_in(career, week, event) == :direct
      or career.wishes_for(week).has(Wish { event, direct_only: false })
  }

  likely = career.pending_wishes(week)
    .first_where(wish => prospect_in(career, week, wish.event).allows(wish))
  if likely is some(wish) { :tournament(wish.event) } else { career.engagement(week) }
}

// Passes on the itinerary of each week from this one to `last`, and returns where they end.
fn follow_plan(career: Career, last: Week, visit: fn(Week, Itinerary)) -> Location {
  var location = career.location
  for week in career.week()..=last {
    itinerary = career.itinerary(week, planned_engagement(career, week), location)
    visit(week, itinerary)
    location = itinerary.location
  }

  location
}

// Returns where the current plans put the player just before a week.
pub fn location_before(career: Career, week: Week) -> Location {
  follow_plan(career, week - 1, (_, _) => {})
}

// Returns what the week leaves in the bank, if the player loses their first match.
fn worst_income(career: Career, week: Week, itinerary: Itinerary) -> Int {
  // No prize is counted from an event that the calendar says is out of reach.
  proved require if itinerary.engagement is :tournament(event) {
    prospect_in(career, week, event) != :out
  }

  // A main draw's prize is only counted where the calendar says "direct".
  claim if itinerary.engagement is :tournament(event)
      and prospect_in(career, week, event) != :direct {
    result
      == itinerary.lines.sum(line => line.amount) + events_in(week)[event].tier.prize(:qualifying_1)
  }

  bills = itinerary.lines.sum(line => line.amount)
  :tournament(event) = itinerary.engagement else return bills
  tier = tier_of(week, event)
  is_direct = prospect_in(career, week, event) == :direct
  bills + tier.prize(if is_direct { first_round(tier) } else { :qualifying_1 })
}

// What a week adds to the bank, and the balance that it leaves.
pub data Forecast { week: Week, net: Int, cash: Int }

pub fn forecasts_through(career: Career, last: Week) -> List<Forecast> {
  var forecasts = List<Forecast>(), cash = career.account.balance
  _ = follow_plan(career, last, (week, itinerary) => {
    net = worst_income(career, week, itinerary)
    cash += net
    forecasts.push(Forecast { week, net, cash })
  })

  forecasts
}

// Returns the first week that could end the career, if there's one by the end of week `last`.
pub fn first_ruin(career: Career, last: Week) -> Forecast? {
  forecasts_through(career, last).first_where(forecast => forecast.cash < -overdraft_limit)
}
