# Notes

## Open questions
- Should an excuse carry on from a strike where its rule didn't apply, as when a suspension begins
  under a chord, and the other line repeats its note after the chord ends? For now it does, since
  the repeat would otherwise bring a mark that the held note doesn't get.

## Rules that must always hold
1. My melody comes back exactly as I gave it.
2. A note that I pinned keeps its pitch, its place and its length.
3. No voice is given a note outside its range, not even a passing note.
4. The lines that I get back break no hard rule, even after decoration and ties.
5. If no version survives, I'm told the beat and the rules that stopped them.
6. Marking finds every broken rule and invents none, and the penalties add up to what was marked.
7. In the textbook style, each companion note that I get back belongs to every chord that it sounds
   under, or is a passing note, a neighbor note or a suspension, even after decoration and ties.
8. With no chart, the rules about chords and the limits to where there's no chord change no answer.
9. At every moment, each voice sounds the same pitch with ties as without them, or rests in both.
10. With ties off, no note is tied. Marking never ties any, and nor does a dead end.
11. A figure that excuses a note still does when the other line strikes its own pitch again.
12. Where a chord has a major third or the leading note, and the scale lacks that tone, no note but a
    pin starts under it a semitone below that tone, unless it's a chord tone too, even after
    decoration and ties.

## Other rules
- Rules about a single line skip the melody, and rules between two lines include it. To have a tune
  judged in full, give it as an ordinary voice whose notes are all pinned.
- A pinned note is judged like any other. Pins that break a hard rule are a dead end, and a pin
  outside its voice's range is refused when the voice is made. A pin needn't be in the scale.
- Notes of one line that overlap or are out of order are refused.
- If a pin can't be reached, the dead end is at the last open note that could have led to it.
- A clash or a foreign note stops a version only once no figure fits the notes that are known. A dead
  end doesn't name one that was still waiting for its resolution.
- An excuse can begin at any of the other line's strikes, and covers the repeats that follow but not
  those before.
- A dead end's rules are listed from the one that stopped the most tries. Rules that share a name are
  listed as one.
- If a range has no pitch that an open note may take, the dead end names the rule "out of range".
- A rest ends a line's motion, so no leap, parallel or resolution reaches across one.
- Two lines open where they first sound together, and close where they last do. So a pickup in one
  line is passed over, and a voice that enters late or leaves early is judged where it does so.
- Hard rules hold before decoration too. A forbidden leap isn't written in the hope of filling it.
- Passing notes take their time from the end of the note before the leap, so a leap from a pinned
  note is never filled. A leap is filled all the way, by steps of the scale, or not at all.
- A fault between two lines counts in the penalty of each, and once in the total.
- Only the cheapest version is returned.

## Rules about chords
- Each symbol of a chart begins a new chord, even a repeated one.
- An unknown symbol, a bass that isn't a tone of its chord, and chords that overlap or are out of
  order are refused.
- An open note may take the scale's pitches, or the tones of the chord that it starts under. Passing
  notes come from the scale alone. Neither takes a pitch that rule 12 rules out.
- A leap whose passing note is ruled out is filled by other steps of the scale if `largest_step`
  allows it, or with another length that starts that note outside the chord. Otherwise it stays.
- Rule 12 goes by where a note starts, so a G that is held into E major is judged like any other.
- A foreign note is judged once for each chord that it overlaps, at the later of their starts, even
  if no note starts there. It's always accented where the chord begins. In its figure, a note is
  settled if it starts under no chord, or is a tone of the one that it starts under.
- A chord's seventh is judged only if it ends when the chord does and its line goes straight on. It
  has to repeat or step down. The mark has both notes, at the start of the second.
- Foreign notes and unresolved sevenths aren't looked for in the melody.
- The bass, a missing tone and a doubled leading note are judged just where a chord begins, if two or
  more lines are sounding. Held notes and the melody count. Their marks have the last-listed line's
  note, all the sounding notes, and all the leading notes.
- The leading note is a semitone below the tonic of the style's scale, even if the scale lacks it.
- A rule that is limited to where there's no chord goes by the time of its mark.
- A dead end is at the start of the note that it names, even if that note is stopped by a chord that
  begins while it's held.
- A hard rule on doubled leading notes stops the second pin that is on one. Short of two such pins, it
  stops the open note that makes two.

## Rules about ties
- Ties are made last. They change no choice of a pitch or a passing note.
- A tie never lengthens a pin, so a pinned note is tied neither to the note before it nor to the one
  after. The open notes on each side of it are still tied among themselves.
- If making every tie breaks no hard rule, every tie is made. Otherwise a repeat is left only where
  tying it would break one, so part of a run may be tied.
- Where ties rule each other out, the first to be tried wins: whole runs before their parts, higher
  lines before lower, and later notes before earlier.
- A soft rule never stops a tie.

## Limits
- Intervals and chord tones are counted in semitones, whatever their spelling. No rule can tell an
  augmented second from a minor third.
- In the textbook style, a note under a chord is judged against the chord, and not for clashes with
  other lines. So a chord tone a semitone from a foreign note of the melody gets no mark.
- Two lines are judged only when one of them starts a note, and not again when the bass drops out. So
  `C5:4` and `G4:4` over `C3:1` get no mark for the bare fourth that is left.
- A dead end is called certain only if no version was dropped on the way. So for pins that break a
  hard rule by themselves, it may suggest a wider beam that can't help.
