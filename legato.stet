// Lets oscillators and echoes keep their state when a performer rewrites the running patch.

pub module

import ./core/fades
import ./core/index
import ./core/loops
import ./core/patches
import ./core/paths
import ./core/room
import ./core/shares
import ./core/tables
import ./core/voices
import ./core/wiring

pub type UnitPath = paths.UnitPath
pub type UnitId = paths.UnitId
pub trait Sound = patches.Sound
pub type Patch<S: Sound> = patches.Patch<S>
pub type PatchError = patches.PatchError

pub type Table<S: Sound, State: Owned> = tables.Table<S, State>
pub type Capacity = index.Capacity
pub type Frames = fades.Frames
pub type NoRoom = room.NoRoom
pub type Loop = loops.Loop
pub type Occupant<S: Sound, State: Owned> = tables.Occupant<S, State>
pub type Voice = voices.Voice
pub type Share = shares.Share
pub type Shares = shares.Shares

// Where every path starts, as in `root.named("drums").at(0)`.
pub const root: paths.UnitPath = paths.root

// The bus that holds the whole patch's sound once every unit has played.
pub const master_bus: u32 = wiring.master_bus
