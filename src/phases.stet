// How many rounds the planner takes, and how the late ones differ from the early ones.

// Some steps make a better plan but could go in a circle, so only an early round takes them. Two
// buildings could swap places for ever at their nearest source's last trip, or a stop could be
// made, dropped and made again. So in a late round:
// - A building stays on the source that it has a stop from, even if a nearer one has water to
//   spare.
// - With a setting, the kept stops are pinned. Each gets enough to be made, even out of its turn.
// - Larger shares go only to buildings that already had a share.
// - If a load has to be capped, the round's new loads are kept too.
pub type Phase = early | late

// The planner gives up after the `most` rounds, of which the first are `early`. Turns make a circle
// likelier, so they have fewer of those.
pub data Rounds { most: Int = 200, early: Int = 50, early_with_turns: Int = 5 }

// The first round's number is 0.
pub fn Rounds.phase(self, number: Int, has_turns: Bool) -> Phase {
  early = if has_turns { @early_with_turns } else { @early }
  if number < early { :early } else { :late }
}
