# Torn Label Recovery

A terminal form for a carrier's recovery desk. Type what survives of a parcel's label, and it ranks the day's shipments, highlights the mark or position to look at next, and writes a replacement label once you confirm one.

    stet build
    tmp/main --day 2027-01-07

It needs a terminal of 80 by 24. Without `--day` it uses today's list, and moves on at midnight. The list is made up from the date, and has 300 shipments. Labels go in ./labels, or in the folder that `--labels` names.

## Try it
With the list for 2027-01-07:

1. Type `r8~95?623*se`. That's an R, a doubtful 8, 95, an unreadable character, 623, a gap and SE. Four candidates remain.
2. Press Enter four times, and type the weight, `0.95`. Ian Johnston's parcel is now the likeliest, and the form asks you to look at the fifth character of the name. The doubtful 8 and the `?` wouldn't tell the four apart, and you can't count past the number's tear.
3. Press Enter, and type what you find there. It's a blank, so press Space. That leaves Lena Johnston's.
4. Press Enter, and then Ctrl-Y. The label is in labels/2027-01-07-RB950623688SE.txt.

The form points at your own marks when it can, even past a tear. A line's marks count from 1 as shown, gaps included.

**A smudge** is a `?` or a doubtful character. One that separates candidates is asked about before any position. On a blank form, type `*6236??SE`:

    Next: look again at Tracking, mark 6  6 ×1  7 ×1  8 ×1  9 ×1

Press Shift-Tab to go to "Look at", and type `8`. That replaces the first `?`, and leaves Lena Johnston's parcel. Backspace puts the `?` back.

**A suspect** is a character that may be misread: nothing fits, but a shipment would if that one mark were `?`. Press Ctrl-N, and type `R8950623688SE`:

    Next: nothing fits. Recheck Tracking, mark 2  B ×1

Answer `B` in "Look at", and her parcel is a candidate. Until you correct or doubt that mark, it isn't one, and can't be labelled.

If there's no suspect, but a shipment would fit without one of your answers about a position, the form names the latest such answer. Undo back to it with Backspace in "Look at".

    Next: nothing fits. Recheck your answer for Tracking, character 1.

**A wrong guess** can rule your parcel out, since a doubtful character only stands for itself and its look-alikes. If you have no real guess, type `?`. Lena Johnston's number begins RB95062368, but `RB95062367~` leaves only Dan Patel's. "Write this label?" then warns you:

    3 more fit if your guesses are wrong.

**A late parcel** is on an earlier day's list. Press Ctrl-N, and type `EE468320919SE`. Nothing fits, so press Page Up:

    300 shipments listed for 2027-01-06, 1 day back

Cara Hall's parcel is the only candidate, and its label goes in labels/2027-01-06-EE468320919SE.txt, just as if you'd started with `--day 2027-01-06`.

## Keys
| Key | In a line of the label | In "Look at" |
|-|-|-|
| a character | it's certain | it's what is there, and replaces a mark that's asked about. Space means a blank, and does nothing for a mark in the number |
| `~` | doubts the character before the cursor, or takes that back | the same, for the last answer |
| `?` | one unreadable character | can't be read, so ask about something else. A suspect becomes `?`, or a gap if it's a blank that may be the paper beside the line |
| `*` | a gap of any length, or none | that line is gone, so ask about another |
| Backspace, Ctrl-U | erase one, or all | undo one answer, or all, and put back the marks |

A line starts as one gap, and you type in front of it. So begin with `*` if the line's start is torn off, and press Delete at the end if you can see that the line ends there. ←, →, Home and End move within a line.

A gap with anything but gaps after it is a tear. You can't count past one, so the form only asks about positions before a line's first tear, and about your marks anywhere. If you change a line by hand, the answers about its marks leave "Look at", and what they wrote stays.

Tab, Shift-Tab, ↑ and ↓ move between fields, and ↓ goes on into the candidates to pick one. Esc drops the pick. Enter goes to the next field, and from the weight on it asks to write the label. Ctrl-Y then writes it, and N or Esc goes back. The dialog warns if the weight is off by more than 80 g and more than 8%, or if it couldn't be read and was ignored. Ctrl-N starts a new parcel, and Ctrl-Q quits.

Page Up changes to the list of the day before, up to seven days back, and Page Down to the day after, up to the starting day. They work wherever you are, and your lines, weight, answers and cursor stay. Changing the day drops a pick, and closes the dialog. A new parcel begins on the starting day's list, whether after Ctrl-N or a saved label.

Without `--day`, the starting day moves forward at your first key after midnight. A blank form on the starting day's list moves to the new one. Any other keeps its list, pick and dialog, and the heading says how far back that now is. If it's over seven days, only Page Down moves.

## What's proved
Here "the question" is what "Next" asks you to look at, and "the dialog" is "Write this label?".

- **Typing.** A character that you type in a line becomes a certain mark at the cursor, in capitals, and a space in a number is skipped. `?`, `*`, `~`, erasing and answering do what the table says. An answer is kept for the question that was asked. Typing or pasting in one field changes no other, except that an answer changes the mark that it's about, and changing a line drops the answers about its marks. A character that no label has changes nothing. What a paste puts in its field, where the cursor goes and typing the weight are only tested.
- **Undoing.** If you've typed in no line since an answer, undoing back to it puts back exactly the marks that you had before it.
- **Candidates.** A candidate never contradicts a character that the form holds as certain, where the paper beside a line counts as blank. The candidates are just the listed shipments that fit the marks and answers, each once, so one that only nearly fits isn't among them. Each scrap is compared with its own line of the shipment. The table of look-alikes is only tested, pair by pair.
- **Ranks.** A candidate gets points against it for look-alikes and for its weight, and each point puts out a dot under "Fit". Those with the fewest points come first, and a given difference in weight costs what NOTES.md says. Working out that difference, what a look-alike costs, adding up the points and the order of ties are only tested.
- **Choosing.** While several shipments fit, the dialog only opens for one that you've picked with ↑ or ↓. Only Enter opens it. The form can't change while it's open, and changing the day closes it. Only Ctrl-Y confirms the label, and never a typed character or a paste. With no dialog open, Ctrl-Y changes nothing. That plain text is never decoded as Ctrl-Y is only tested.
- **Days.** Page Up and Page Down move one day. Page Up never goes to more than seven days before the starting day, nor Page Down past it. They change nothing that you typed or answered, nor the field or the cursor. At either end they keep the pick and the dialog too. The list that's searched is always that of the form's day. A new parcel begins on the starting day, and a label that isn't written leaves the day as it was. That Ctrl-N and a saved label do start a new parcel is only tested, and so is that the heading names the form's day.
- **Midnight.** The starting day moves forward to the date that comes with a key, and never back. That changes nothing that you typed or answered, nor the field, the cursor, the pick or the dialog. A typed answer is kept for the question that was on the screen, and Ctrl-Y confirms the label that was, for the same day. Which forms move to the new list is only tested, and so is that the date is the local one, or always that of `--day`.
- **The weight's warning.** A weight counts as far off just when it differs from the listed one by more than 80 g and more than 8%, and the difference and its direction are right. Showing that in the dialog is only tested, and so is the warning that a weight was ignored.
- **The warning about guesses.** Its count is just the number of listed shipments that don't fit, and would if every doubtful character but a blank were `?`. Showing that in the dialog, for the list that's shown, is only tested.
- **Labels.** A label is only written for the shipment that you confirmed, which is on the list of the day that it's written for. Its text and its file's name hold that shipment's number, and its text holds the name, street and town too. That number passes its check digit, and no other on the list is the same. A label only counts as written once it's saved, and the program writes files in no other way. The label's layout and weight, and the date in its text and its file's name, are only tested. So is that a second label is refused, whichever day the form started with.
- **Smudges and suspects.** The form never asks about a mark while an answer about it stands, or in a line that you've said is gone. Of the other smudges, it asks about one that separates the most pairs of candidates, where likelier pairs count for more. A smudge separates two candidates if they can't have the same character under it, however the marks fit. A doubted blank doesn't count as a smudge. A position is only asked about if none of those smudges separates a pair, and a suspect only if nothing fits. Finding the suspects, their order, ties, the counts in "Next" and which answer it says to recheck are only tested, against a slow model.
- **Positions.** The form never asks about a position that a smudge covers, or one past a tear. Blanks at the start of a line don't count as positions. Of the other positions that you haven't answered or given up on, it asks about one that separates the most pairs, counted in the same way. That covers the first 13 characters of the number, 15 of the name, 16 of the street and 14 of the town. The mark that it highlights is never a certain one or a tear. That no listed line is longer, and that there's always a mark to highlight, are only tested.
- **Answering.** If what you typed fits your parcel, a true answer keeps its shipment a candidate on its day's list, whichever list was shown when you answered. That's proved for a mark that lies over any character of the line, even past a tear, and for a position that you count to. An answer of `?` or `*` keeps it whatever was asked, and so does Space for a blank that you typed, even if that's the paper beside the line. The proof for positions takes for granted that no listed line starts with a blank, which is only tested.
- **Nothing is stale.** The candidates, their ranks, the question and the check digit's verdict are always worked out from what the form holds now. That the verdict is right is only tested.

The proofs begin at the key that the terminal library reports, and end at the call that saves the file. So these are only tested too: decoding keys, handing each one to the form, which key erases or moves the cursor, all that's drawn on the screen, reading `--day` and `--labels`, today's date, the rest of the made-up list, keeping up after a long paste, a full disk, and two desks that label one shipment at once.

It isn't proved that the program never panics. Some indexes and sums are checked at run time, and if such a check fails on a key, the form says so and stays as it was.
