// The family that's open, and its quilt as it stands.
import ../rules/patterns { Pattern }
import ./address
import ./saving

pub var pattern = address.arrival.pattern

pub live progress = saving.cedar_chest.progress(@pattern)
pub live family = @progress.replay(@pattern)
pub live is_cut_short = @family.births() < @progress.births.size
pub live ribbon = @progress.ribbon(@family, @pattern)

// Clear the bench first, since the people on it belong to the family that was open.
pub fn turn_to(chosen: Pattern) { @pattern = chosen }
