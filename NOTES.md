# Notes

## Open questions
- **Is the melody itself judged?** The spec says both that it never changes and that every returned
  note obeys every hard rule. A tune with one wide leap could then never be accompanied. So rules
  about a single line skip the melody, and rules between two lines include it. To have a tune judged
  in full, give it as an ordinary voice whose notes are all pinned.
- **Do intervals depend on spelling?** The spec speaks of distances, so they are counted in
  semitones. No rule can tell an augmented second from a minor third.
- **How long may a suspension wait?** There's no limit. So a drone that ends by stepping down excuses
  a clash on each bar line above it, even one that is leapt into and out of. The alternative is to
  require a resolution within a bar, which would forbid most clashes over a pedal note.
- **Is a chord judged again when its bass drops out?** No: two lines are judged only when one of them
  starts a note. So `C5:4` and `G4:4` over `C3:1` get no mark for the bare fourth that is left.
- **Do 9/8 and 12/8 need their own accents?** A meter has only a count of beats, so with nine to a
  bar, beats 4 and 7 are weak and may carry a passing clash. Counting dotted beats, with lengths in
  thirds, gets the accents right.
- **Should pins that break a hard rule by themselves be a certain dead end?** It's called certain
  only if no version was dropped on the way, so it may suggest a wider beam that can't help.

## Rules that must always hold
1. My melody comes back exactly as I gave it.
2. A note that I pinned keeps its pitch, its place and its length.
3. No voice is given a note outside its range, not even a passing note.
4. The lines that I get back break no hard rule, even after decoration.
5. If no version survives, I'm told the beat and the rules that stopped them.
6. Marking finds every broken rule and invents none, and the penalties add up to what was marked.

## Other rules
- A pinned note is judged like any other. Pins that break a hard rule are a dead end, and a pin
  outside its voice's range is refused when the voice is made. A pin needn't be in the scale.
- Notes of one line that overlap or are out of order are refused.
- If a pin can't be reached, the dead end is at the last open note that could have led to it.
- A clash stops a version only once no figure fits the notes that are known. A dead end doesn't name
  one that was still waiting for its resolution.
- A dead end's rules are listed from the one that stopped the most tries. Rules that share a name are
  listed as one.
- If a range has no pitch of the scale, the dead end names the rule "out of range".
- A rest ends a line's motion, so no leap, parallel or resolution reaches across one.
- Two lines open where they first sound together, and close where they last do. So a pickup in one
  line is passed over, and a voice that enters late or leaves early is judged where it does so.
- Hard rules hold before decoration too. A forbidden leap isn't written in the hope of filling it.
- Passing notes take their time from the end of the note before the leap, so a leap from a pinned
  note is never filled. A leap is filled all the way, by steps of the scale, or not at all.
- A fault between two lines counts in the penalty of each, and once in the total.
- Only the cheapest version is returned.
