// Lets oscillators and echoes keep their state when a performer rewrites the running patch.

pub module

import ./core/patches
import ./core/paths

pub type UnitPath = paths.UnitPath
pub type UnitId = paths.UnitId
pub trait Sound = patches.Sound
pub type Patch<S: Sound> = patches.Patch<S>
pub type PatchError = patches.PatchError

// Where every path starts, as in `root.named("drums").at(0)`.
pub const root: paths.UnitPath = paths.root
