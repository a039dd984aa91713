# Notes

## Open questions
None.

## Rules that must always hold
1. A candidate never contradicts a character that I marked as certain.
2. A listed shipment that fits all that I typed is never left out.
3. Every replacement number passes its check digit and belongs to a listed shipment.
4. While several candidates remain, the form never chooses one for me.
5. No label is written until I confirm it, and it's for the shipment that I confirmed.
6. I'm sent to the open smudge that best separates the candidates. Only if none separates a pair am I sent to a position: the best of those that I can count to and that no smudge covers. When nothing fits, I'm sent to a suspect, if one is open.
7. If all that I type is true of the parcel, and I answer truly about the mark that's highlighted, its shipment stays a candidate on its day's list, wherever that mark lies and whichever list was shown when I answered. "Can't be read" is always true, even of blank paper.
8. No plain text, typed or pasted on any terminal, can write a label.
9. A mark changes only by my typing or by my answer about that mark. If I type nothing in between, undoing my answers puts back exactly the marks that I had.
10. A shipment that only nearly fits is never a candidate, and can't be labelled.
11. Changing the day changes nothing that I typed or answered.
12. The candidates, their order and the question always come from the list that the heading names.
13. A label is the very file that I'd get by starting with `--day` for its shipment's day, so a second one is refused either way.
14. A warning or a piece of advice changes no candidate, order or label.
15. Midnight changes nothing that I typed or answered, nor the label that I'm being asked to confirm.

## Other rules
- The day's list is made up from the date, and no list is read.
- Page Up and Page Down reach the starting day's list and those of the seven days before it, but none before 0000-01-01. At either end the key changes only the status line, so a pick or an open dialog stays. Midnight can leave the form more than seven days back. Page Down then moves a day at a time, and Page Up says "That's the earliest list."
- The two keys also work while a candidate is picked or "Write this label?" is open. Changing the day drops the pick and closes that dialog, since both were about a shipment on the other list. The cursor goes back to the field that it was in.
- Tracking numbers follow the postal standard UPU S10, as in RB123456785GB. A replacement label keeps the shipment's own number, so that tracking carries on.
- `?` is always a character of the line, even at its edge, so `CHEN?` rules out CHEN. A clerk who isn't sure that there is one types `*`.
- A doubtful character is what was typed or one of its look-alikes, and any other character rules a shipment out. A clerk with no real guess types `?`. A blank has no look-alikes, so doubting one changes nothing.
- The close look-alikes are 0ODQ, 1I, 2Z, 5S, 6G, 8B, 38, 68, CG, EF, MN, PR and UV, where any two in a group are alike. The loose ones are 08, 069, 17T, 1L, 27, 356, 39, 3B, 49, 4A, 58S, 89, BE, BPR, CO, FP, GO, HMN, IJ, IL, IT, KR, KX, OU, VXY and VW.
- A doubtful character costs a candidate 1 point if it has a close look-alike there, and 2 for a loose one.
- The weight never rules a shipment out, since a damaged parcel may have leaked or got wet.
- The weight costs nothing within 20 g or 2% of the listed weight, whichever is more, and a point for each doubling of that, up to 5. It's in kilograms, with a point or a comma and up to three decimals, not counting zeros at the end. One that can't be read is flagged and ignored.
- Each point puts out one of the five dots under "Fit". Ties go to the nearer weight, and then to the list's order.
- Every listed number passes its check digit, so a reading that fails it never becomes a candidate. The "Check digit" line judges the scrap without the list, which tells a misread number from an unlisted one.
- The best smudge or position separates the most pairs of candidates, where each point makes a candidate count a quarter as much, down to 6 points behind the first. Ties go to the earliest on the label.
- A smudge is a `?` or a doubtful character in one of the four lines. A candidate may have several characters under it, one for each way that the marks fit its line, however unlikely. It separates two candidates if they have no character in common there.
- "Next" counts a candidate once for each different character that it could have under the mark, and the list highlights every place where the mark could lie. The counts start with the likeliest candidate's characters, from left to right.
- When nothing fits, a suspect is a certain or doubtful character, or a blank, such that a listed shipment would fit every line and answer if that one mark were `?`. First come those where such a shipment could have a close look-alike of what was typed, then a loose one, then the rest. Ties go to the earliest on the label. "Next" counts those shipments as if they were the candidates.
- Answering `?` makes a suspect blank a gap if it has only blanks and gaps, or nothing, on one side of it. Any other suspect becomes `?`. Either way "Look at" shows the answer as `?`, and the line's other marks stay open.
- When nothing fits and no suspect is open, but a shipment on the shown list would fit without one of my answers about a position, "Next" names that answer, or the latest of several: "nothing fits. Recheck your answer for Tracking, character 1." That's advice, so it isn't highlighted and takes no answer.
- A line's marks count from 1 as shown, gaps and blanks included.
- A mark is open unless an answer about it stands, or an answer of `*` about any mark or position in its line.
- Space does nothing as an answer about a mark in the number. After an answer of `?` or `*`, `~` does nothing, so it never makes a doubtful smudge certain.
- Changing a line by hand drops the answers about its marks, even a `*`, and keeps what they wrote. A key or a paste that leaves the marks as they were is no change.
- Positions count from 1 at the start of a line, spaces included. Past its end, a line is blank.
- A tear is a gap with a character or a `?` anywhere after it in its line, and a typed blank counts as a character there. In any line with a tear, the only positions that can be counted to are those covered by what's typed before the first tear. Blanks at the very start of the line cover none.
- If several candidates remain and no smudge or position that may be asked about separates them, the "Next" line says "nothing you can count to separates them. Type more, or pick one with ↓."
- An answer about a position stands even if its line is changed or given a tear afterwards.
- A space at the edge of a scrap may be between two words, or the blank paper beside the line. So `* JOHN` fits both JOHN HALL and ANNA JOHNSON, and `*? JOHN` only the second.
- The form keeps up with typing, even after a long stray paste.
- Letters are taken as capitals, and spaces in a tracking number are skipped. A character outside printable ASCII is refused, with the whole of any paste that holds it, though line breaks at a paste's ends are dropped.
- Only Ctrl-Y confirms a label. A plain `y` or `Y` leaves the dialog open, and the status line says to press Ctrl-Y. With no dialog open, Ctrl-Y does nothing, and leaves the status line as it is.
- If the typed weight differs from the listed one by more than 80 g and also by more than 8% of the listed weight, the dialog warns of it in its alarm style, as in "0.081 kg lighter than listed." The label can still be written. An empty weight gets no warning. For any other that can't be read, even `0.00` or `.`, the dialog says "The weight was ignored, and not checked." in its alarm style. The whole dialog fits a screen of 80 by 24.
- The dialog also counts the shipments on the shown list that aren't candidates, and would be if every doubtful character, in lines and answers, were `?`. A doubted blank stays a blank. If there are any, it says "3 more fit if your guesses are wrong." or "1 more fits if your guesses are wrong." in its alarm style. The label can still be written.
- While a candidate is picked, the fields can't be edited. Going back to them drops the pick.
- A shipment gets one label in a folder. A second is refused, even from another desk, until the file is removed. The shipment stays a candidate, since the first label may have been the mistake.
- Once a label is saved, the form is cleared and goes back to the starting day's list. If it can't be saved, the form and its day are kept. Nothing else is saved at quitting.
- Without `--day`, the starting day moves forward to the local date at the first key or paste after midnight, even a key that does nothing else, and before it acts. It never moves back. The time zone is read once, when the program starts. With `--day`, midnight changes nothing.
- A form with nothing typed or answered, no pick, and the starting day's list shown then moves to the new list, and the cursor stays in its field. A weight that's ignored counts as typed. Any other form keeps its list, pick and dialog.
- If that first key is an answer in "Look at", it's taken for the position that was highlighted, and not for the one that the new list asks about, so that rule 7 holds. The form still moves to the new list.
