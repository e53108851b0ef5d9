// How a series is remembered, by the sum of its episodes' ratings.
pub table Honor | earned_at: Int | title: Str              | last_words: Str {
  forgotten     | 0              | "A gap in the schedule" | "They've taped over us, dear."
  cult          | 1_500_000      | "A cult following"      | "Somebody knew me at the bus stop!"
  household     | 3_000_000      | "A household name"      | "They're putting my face on a tea towel."
  treasure      | 5_000_000      | "A national treasure"   | "I'd like to thank the ovens."
  dame          | 6_500_000      | "Dame Marjorie"         | "A speech? Here's one I wrote earlier."
}

pub fn Honor.earned_by(viewers: Int) -> Honor {
  Honor.all.last_where(honor => honor.earned_at <= viewers) else :forgotten
}

pub fn Honor.next(self) -> Honor? { Honor.all.get(Int(self) + 1) }

expect Honor.earned_by(2_999_999) == :cult and Honor.earned_by(3_000_000) == :household
expect Honor.dame.next() is none
