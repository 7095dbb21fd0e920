# Notes

## Rules that must always hold
1. My melody comes back exactly as I gave it.
2. A note that I pinned keeps its pitch, its place and its length, so it's never tied.
3. No voice is given a note outside its range, not even a passing note.
4. The lines that I get back break no hard rule, even after decoration and ties.
5. If no version survives, I'm told the beat and the rules that stopped them.
6. Marking finds every broken rule and invents none, and the penalties add up to what was marked.
7. In the textbook style, each companion note that I get back belongs to every chord that it sounds
   under, or is a passing note, a neighbor note or a suspension, even after decoration and ties.
8. At every moment, each voice sounds the same pitch with ties as without them, or rests in both.
9. A figure that excuses a note still does when the other line strikes its own pitch again.
10. Where a chord has a major third or the leading note, and the scale lacks that tone, the pitch a
    semitone below it is ruled out, unless it's a chord tone too. No note but a pin starts on that
    pitch under that chord, even after decoration and ties. This goes by where a note starts, so a G
    that is held into E major is judged like any other.

## Other rules
These are the rules that neither SPEC.md nor README.md gives.

### Voices and pins
- A voice is refused when it's made if its notes overlap or are out of order, or if a pin is outside
  its range. A pin needn't be in the scale.
- A pinned note is judged like any other, so pins that break a hard rule are a dead end.
- Only the cheapest version is returned.

### Marking
- The melody is skipped by the rules about a single line, foreign notes and unresolved sevenths, and
  counts in all the others. To have a tune judged in full, give it as an ordinary voice whose notes
  are all pinned.
- A rest ends a line's motion, so no leap, parallel or resolution reaches across one.
- Two lines open where they first sound together, and close where they last do. So a pickup in one
  line is passed over, and a voice that enters late or leaves early is judged where it does so.
- A fault between two lines counts in the penalty of each, and once in the total.
- An excuse can begin at any of the other line's strikes, and covers the repeats that follow but not
  those before. It carries on even from a strike where its rule didn't apply, as when a suspension
  begins under a chord, and the other line repeats its note after the chord ends.

### Marking against chords
- A foreign note is judged once for each chord that it overlaps, at the later of their starts, even
  if no note starts there. It's always accented where the chord begins. In its figure, a note is
  settled if it starts under no chord, or is a tone of the one that it starts under.
- A chord's seventh is judged only if it ends when the chord does and its line goes straight on. It
  has to repeat or step down. The mark has both notes, at the start of the second.
- The bass, a missing tone and a doubled leading note are judged just where a chord begins, if two or
  more lines are sounding. Held notes count. Their marks have the last-listed line's note, all the
  sounding notes, and all the leading notes.
- The leading note is a semitone below the tonic of the style's scale, even if the scale lacks it.

### Dead ends
- A dead end is at the start of the note that it names, even if that note is stopped by a chord that
  begins while it's held. If a pin can't be reached, it names the last open note that could have led
  to it.
- A clash or a foreign note stops a version only once no figure fits the notes that are known. A dead
  end doesn't name one that was still waiting for its resolution.
- A hard rule on doubled leading notes stops the second pin that is on one. Short of two such pins, it
  stops the open note that makes two.
- Rules that share a name are listed as one.

### Passing notes
- Hard rules hold before decoration too. A forbidden leap isn't written in the hope of filling it.
- Passing notes take their time from the end of the note before the leap, so a leap from a pinned
  note is never filled.
- A leap is filled all the way, by steps of the scale, or not at all. A passing note that is ruled out
  may give way to other steps, if `largest_step` allows them, or to another length that starts it
  outside the chord.

### Ties
- The open notes on each side of a pin are still tied among themselves.
- If making every tie breaks no hard rule, every tie is made. Otherwise part of a run may be tied.
  Where ties rule each other out, the first to be tried wins: whole runs before their parts, higher
  lines before lower, and later notes before earlier.
