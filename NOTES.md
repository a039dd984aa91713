# Notes

## Open questions
None.

## Rules that must always hold
1. A candidate never contradicts a character that I marked as certain. A shipment that only nearly fits is never a candidate, and can't be labelled.
2. A listed shipment that fits all that I typed is never left out.
3. Every replacement number passes its check digit and belongs to a listed shipment.
4. While several candidates remain, the form never chooses one for me.
5. No label is written until I confirm it, and it's for the shipment that I confirmed. No plain text, typed or pasted on any terminal, can confirm one.
6. I'm sent to the open smudge that best separates the candidates. Only if none separates a pair am I sent to a position: the best of those that I can count to and that no smudge covers. When nothing fits, I'm sent to a suspect, if one is open.
7. If all that I type is true of the parcel, and I answer truly about the mark that's highlighted, its shipment stays a candidate on its day's list, wherever that mark lies and whichever list was shown when I answered. "Can't be read" is always true, even of blank paper.
8. A mark changes only by my typing or by my answer about that mark. If I type nothing in between, undoing my answers puts back exactly the marks that I had.
9. Neither a change of day nor midnight changes anything that I typed or answered, and midnight doesn't change the label in the dialog.
10. The candidates, their order and the question always come from the list that the heading names.
11. A label is the very file that I'd get by starting with `--day` for its shipment's day, so a second one is refused either way.
12. A warning or a piece of advice changes no candidate, order or label.

## Other rules
### Typing
- Letters are taken as capitals, and spaces in a tracking number are skipped. A character outside printable ASCII is refused, with the whole of any paste that holds it, though line breaks at a paste's ends are dropped.
- `?` is a character of the line even at its edge, so `CHEN?` rules out CHEN.
- A space at the edge of a scrap may be between two words, or the blank paper beside the line. So `* JOHN` fits both JOHN HALL and ANNA JOHNSON, and `*? JOHN` only the second.
- The weight is in kilograms, with a point or a comma and up to three decimals, not counting zeros at the end. One that can't be read is flagged and ignored.
- The form keeps up with typing, even after a long stray paste.
- While a candidate is picked, the fields can't be edited. Going back to them drops the pick.

### Candidates
- The close look-alikes are 0ODQ, 1I, 2Z, 5S, 6G, 8B, 38, 68, CG, EF, MN, PR and UV, where any two in a group are alike. The loose ones are 08, 069, 17T, 1L, 27, 356, 39, 3B, 49, 4A, 58S, 89, BE, BPR, CO, FP, GO, HMN, IJ, IL, IT, KR, KX, OU, VXY and VW. A close one costs 1 point, and a loose one 2. A blank has none, so doubting one changes nothing.
- The weight never rules a shipment out, since a damaged parcel may have leaked or got wet. It costs nothing within 20 g or 2% of the listed weight, whichever is more, and a point for each doubling of that, up to 5.
- Of candidates with the same points, the nearer weight comes first, and then the list's order decides.
- Tracking numbers follow the postal standard UPU S10, as in RB123456785GB. The "Check digit" line judges the scrap without the list, which tells a misread number from an unlisted one.

### Questions
- A line's marks count from 1 as shown, gaps and blanks included. Its positions count from 1 too, spaces included, and past its end a line is blank.
- In a line with a tear, the only positions that can be counted to are those covered by what's typed before the first tear. A typed blank after a gap makes it a tear, and blanks at the very start of a line cover no position. Marks are asked about even past a tear.
- A mark or a position is open unless an answer about it stands, or an answer of `*` about anything in its line. Only open ones are asked about.
- In choosing the best smudge or position, each point makes a candidate count a quarter as much, down to 6 points behind the first. Ties go to the earliest on the label. If nothing that may be asked about separates several candidates, "Next" says "nothing you can count to separates them. Type more, or pick one with ↓."
- A candidate may have several characters under a smudge, one for each way that the marks fit its line, however unlikely. The smudge separates two candidates if they have no character in common there. "Next" counts a candidate once for each different character, starting with the likeliest candidate's from left to right, and the list highlights every place where the mark could lie.
- A suspect may be a certain or doubtful character, or a blank, and its shipment has to fit every other mark and answer. First come those where such a shipment could have a close look-alike of what was typed, then a loose one, then the rest. Ties go to the earliest on the label. "Next" counts those shipments as if they were the candidates.
- When nothing fits and no suspect is open, but a shipment on the shown list would fit without one of my answers about a position, "Next" names that answer, or the latest of several: "nothing fits. Recheck your answer for Tracking, character 1." That's advice, so it isn't highlighted and takes no answer.

### Answers
- Answering `?` turns a suspect into `?`, or into a gap if it's a blank with only blanks and gaps, or nothing, on one side of it. Either way "Look at" shows the answer as `?`, and the line's other marks stay open.
- Space does nothing as an answer about a mark in the number. After an answer of `?` or `*`, `~` does nothing, so it never makes a doubtful smudge certain.
- Changing a line by hand drops the answers about its marks, even a `*`, and keeps what they wrote. Answers about its positions stand, even if it's given a tear. A key or a paste that leaves the marks as they were is no change.

### The dialog and the label
- The dialog gives these warnings in its alarm style, and with all of them it still fits a screen of 80 by 24. None stops the label from being written.
  - The weight is far off: "0.081 kg lighter than listed." The 8% is of the listed weight.
  - A weight was typed and can't be read, even `0.00` or `.`: "The weight was ignored, and not checked."
  - There are other candidates: "3 other shipments fit too."
  - More shipments on the shown list would fit if every doubtful character but a blank, in lines and answers, were `?`: "3 more fit if your guesses are wrong." or "1 more fits if your guesses are wrong."
- A plain `y` or `Y` leaves the dialog open, and the status line says to press Ctrl-Y. With no dialog open, Ctrl-Y does nothing, and leaves the status line as it is.
- A second label for a shipment in the same folder is refused, even from another desk. The shipment stays a candidate, since the first label may have been the mistake.
- Once a label is saved, a new parcel begins. If it can't be saved, the form and its day are kept. Nothing is saved at quitting.

### Days and midnight
- Page Up and Page Down work wherever I am. Changing the day drops the pick and closes the dialog, and the cursor is back where it was in its field. At either end of their range, or at 0000-01-01, they change only the status line. The heading says how many days back the list is.
- The starting day follows the local date, in the time zone that the program read when it started. Any key or paste brings the new day before it acts, even one that does nothing else, but an answer is still taken for the position that was highlighted. With `--day`, midnight changes nothing.
- A form is unused if it shows the starting day's list and nothing is typed, answered or picked. A weight that's ignored counts as typed. At midnight an unused form moves to the new list, with the cursor in the same field, and any other keeps its list, pick and dialog. If that leaves it more than seven days back, Page Down moves a day at a time, and Page Up says "That's the earliest list."
