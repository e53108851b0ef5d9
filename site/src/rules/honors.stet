// How a series is remembered, by the sum of its episodes' ratings and the rosettes that it won.
pub table Honor | earned_at: Int | rosettes: Int | title: Str              | last_words: Str {
  forgotten     | 0              | 0             | "A gap in the schedule" | "They've taped over us, dear."
  cult          | 1_500_000      | 0             | "A cult following"      | "Somebody knew me at the bus stop!"
  household     | 3_000_000      | 0             | "A household name"      | "They're putting my face on a tea towel."
  treasure      | 5_000_000      | 0             | "A national treasure"   | "I'd like to thank the ovens."
  dame          | 6_500_000      | 0             | "Dame Marjorie"         | "A speech? Here's one I wrote earlier."
  legend        | 6_500_000      | 6             | "A television legend"   | "A statue! I hope they made a spare."
}

pub fn Honor.earned_by(viewers: Int, rosettes: Size) -> Honor {
  claim (result == :legend) == (viewers >= 6_500_000 and rosettes >= 6)

  Honor.all.last_where(honor => honor.earned_at <= viewers and honor.rosettes <= rosettes)
    else :forgotten
}

pub fn Honor.next(self) -> Honor? { Honor.all.get(Int(self) + 1) }

expect Honor.earned_by(2_999_999, 0) == :cult and Honor.earned_by(3_000_000, 0) == :household
expect Honor.legend.next() is none
