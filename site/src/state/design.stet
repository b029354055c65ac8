// The kitchen that's being planned.
import ../rules/samples
import ../rules/survey { Survey }

pub var kitchen = samples.family_u()
pub live surveyed = Survey(@kitchen)
