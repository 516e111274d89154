// The tests in this folder run the whole command, and have a file for each subject. This is how
// they give it a tour.
import server/scenarios { CommandResult, run_command }

// `itinerary` has the history, the start, any quiet hours and the stops. Each other argument is the
// JSON for the field of that name. The defaults are like the European rules, with no allowances.
// Call this inside main.tests' `with_tool`.
pub fn run_tour(
  itinerary: Str,
  zones: Str = uk_and_cet,
  driving: Str = `{"continuous": 270, "daily": 540, "weekly": 3360, "two_weeks": 5400}`,
  breaks: Str = `{"minimum": 45, "split": [15, 30]}`,
  daily_rest: Str = `{"minimum": 660, "finish_within": 1440, "split": [180, 540]}`,
  weekly_rest: Str = repaid_in_three_weeks,
  repayment_after: Int? = 540,
) -> CommandResult {
  repayment = if repayment_after is some(minutes) {
    `, "repayment_after": ` + "{minutes}"
  } else {
    ""
  }

  input = """
    \{"zones": {zones},
     "rules": \{
       "driving": {driving},
       "week_starts": \{"day": "monday", "time": "00:00", "zone": "UK"},
       "breaks": {breaks},
       "daily_rest": {daily_rest},
       "weekly_rest": {weekly_rest}{repayment}},
     {itinerary}}
    """
  run_command("-", input: input)
}

// For `zones`.
const uk_and_cet = """
  [\{"name": "UK", "offset": "+00:00", "changes": [
     \{"at": "2027-03-28 01:00Z", "offset": "+01:00"},
     \{"at": "2027-10-31 01:00Z", "offset": "+00:00"}]},
   \{"name": "CET", "offset": "+01:00", "changes": [
     \{"at": "2027-03-28 01:00Z", "offset": "+02:00"},
     \{"at": "2027-10-31 01:00Z", "offset": "+01:00"}]}]
  """

pub const uk_in_winter = `[{"name": "UK", "offset": "+00:00"}]`
pub const uk_in_summer = `[{"name": "UK", "offset": "+01:00"}]`

// For `driving`.
pub const two_extended_days = """
  \{"continuous": 270, "daily": 540, "weekly": 3360, "two_weeks": 5400,
   "extend": \{"to": 600, "times": 2}}
  """

// For `breaks`.
pub const unsplit_breaks = `{"minimum": 45}`

// For `daily_rest`.
pub const unsplit_nights = `{"minimum": 660, "finish_within": 1440}`

pub const three_reduced_nights = """
  \{"minimum": 660, "finish_within": 1440, "split": [180, 540], "reduce": \{"to": 540, "times": 3}}
  """

pub const shortened_nights = """
  \{"minimum": 660, "finish_within": 1440, "shorten": \{"to": 540, "repay_by": \{"weeks_after": 1}}}
  """

// For `weekly_rest`.
pub const repaid_in_three_weeks = """
  \{"minimum": 2700, "start_within": 8640, "shorten": \{"to": 1440, "repay_by": \{"weeks_after": 3}}}
  """
