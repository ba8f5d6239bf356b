# How it works
A scene is listened to once, planned as often as its edits change, and then rendered. Each module's first comment says more.

| Stage | What it does | Modules |
|-|-|-|
| Listening | Splits each track into three bands, in one of sixteen SIMD lanes, and finds where it's dead | `filters`, `damage`, `silence` |
| | Follows each band's noise, tells speech from rustle, and keeps a reading for each frame | `detector`, `logs`, `pages` |
| | Corrects the readings, once the track has ended | `corrections`, `rustles`, `starts`, `hums` |
| | Lists the faults, and says what each rules out | `faults`, `failures` |
| | Measures each microphone's noise and voice | `metering`, `backgrounds`, `figures`, `suggesting` |
| Planning | Lays the edits onto the points | `layouts` |
| | Finds whose speech is whose, fades the microphones, and shares out the total | `judging`, `choosing`, `sharing` |
| | Finds the room level, and adds fill and then rests | `ambience`, `rooms`, `filling`, `resting` |
| Rendering | Sums the open tracks at their gains | `rendering` |

Frames and points are handled 64 to a page, as the bits of a mask. `sets` has the types for a whole scene's.

The claims' own terms are in `rules`, specs/ and proofs/, and the plain versions that the tests compare with are in ../tests/. They check the code, so keep them apart from it. The tests share their helpers from `takes`, `checks`, `cutting` and `generated` in ../tests/.
