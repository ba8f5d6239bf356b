# Notes

## Open questions
- **Is the total a sum of plain gains, or of powers?** The spec wants gains that never add up to more than the total, and steady background noise. Always handing out the whole total can't give both, since two microphones at half gain each carry 3 dB less noise than one at full gain. So the total caps the plain sum, and under that cap the open microphones share a fixed *power*. By default a lone speaker gets 1 of a total of 2, which keeps the noise steady for up to four speakers. Setting `solo_gain` to the total hands out all of it, all the time.
- **What if overrides add up to more than the total?** Both rules can't hold, so the edits are refused, and the failure says where.
- **What if a track is both muted and overridden?** The mute wins.

## Rules that must always hold
1. The microphones' gains never add up to more than the total, at any sample.
2. A muted track contributes nothing.
3. An engineer's override always beats the automatic choice.
4. The mix has exactly the input's length and timing, whatever block size is used.
5. An actor who speaks is heard from the first sound of the line, and rustle doesn't open a microphone.
6. The background noise holds steady, through pauses and from one speaker to the next.
7. A failed microphone is reported, and doesn't spoil the other tracks.
