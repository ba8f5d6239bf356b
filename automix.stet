// Mixes a scene's body microphones, opening the ones whose actors are speaking.

pub module

import ./src/sharing

pub const unity = sharing.unity
pub type Gain = sharing.Gain
