# Notes

## Open questions about the spec
- **Does a rewritten statement give a frame a "matching place"?** We say yes, if the rewrite leaves alone whatever the frame has already done in it. Otherwise the line with the bug could never be fixed while paused on it. A deleted statement gives no place.
- **What if a kept variable gets smaller?** It can't retain its value, so every active frame of the function refuses the edit. Renaming it drops the old value on purpose.
- **What does a new variable hold in an active frame?** Zero, as in a new call. A new statement above the resume point isn't run, even if it would have set that variable.
- **When is a pointer "live"?** When the program could still read it after the edit. Globals always count as readable.

## Rules that must always hold
1. Every variable that my edit keeps has the same value afterward, in every active frame.
2. Every pointer that my program can still use points at the same thing afterward, or else the edit is refused. No pointer ever comes to point at something else.
3. Every frame carries on from the place that matches where it was, or else the edit is refused.
4. A refused edit changes nothing, and tells me every frame that's in the way.
5. An edit that doesn't change what the function does never changes what my program does.
