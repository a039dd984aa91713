# Torn Label Recovery

This is a terminal form for a carrier's recovery desk, where parcels with ruined labels end up. You type what survives of a label. The form ranks the **candidates**, which are the shipments on the day's list that fit what you typed, and says what to look at next. When you confirm a candidate, it writes a replacement label.

## From a torn label to a replacement
Build the program, and start it in a terminal of at least 80 by 24. It makes up a list of 300 shipments from the date, which is today's unless you give `--day`.

    stet build
    tmp/main --day 2027-01-07

1. Type `r8~95?623*se` in Tracking. That's an R, an 8 that you doubt, 95, one unreadable character, 623, a gap of unknown length and SE. Four candidates remain.
2. Press Enter four times, and type the weight, `0.95`. Ian Johnston's parcel is now the likeliest, and the "Next" line asks you to look at the fifth character of the name.
3. Press Enter to reach the "Look at" field, and type what you find there. It's a blank, so press Space. That leaves Lena Johnston's parcel.
4. Press Enter to open the **dialog**, "Write this label?", and Ctrl-Y to confirm. The label is in labels/2027-01-07-RB950623688SE.txt. `--labels FOLDER` chooses another folder.

## Typing and answering
Each character, `?` or `*` in a line is a **mark**. A line starts as one gap, and you type in front of it. Begin with `*` if the line's start is torn off, and press Delete at the end if you can see that the line ends there.

"Next" asks one **question** at a time, and you type your **answer** in "Look at". It asks about one of three things:

- A **smudge** is a `?` or a doubted character other than a blank. One that tells the candidates apart is asked about first.
- A **position** is a place that you count to from the start of a line. You can't count past a **tear**, which is a gap with anything but gaps after it.
- A **suspect** is a character that you may have misread: nothing fits, but a shipment would if that mark were `?`.

| Key | In a line of the label | In "Look at" |
|-|-|-|
| a character | You're certain of it. | It's what you see, and it replaces a smudge or a suspect. |
| `~` | It doubts the character before the cursor, or takes that back. | It does the same for the last answer. |
| `?` | There's exactly one character, which you can't read. | You can't read it, so the form asks something else. |
| `*` | There's a gap of any length, or none. | That line is gone, so the form asks about another. |
| Backspace, Ctrl-U | They erase one mark, or all. | They undo one answer, or all, and put back your marks. |

A doubted character is a **guess**. It stands only for itself and its look-alikes, such as 8 and B, so a wrong guess can rule your parcel out. If you have no real guess, type `?`.

A look-alike, or a weight that differs from the listed one, gives a candidate **points** against it. Each point puts out one of the five dots under "Fit". A tracking number's **check digit** is its ninth digit, which follows from the other eight, and the "Check digit" line says whether what you typed could pass that check.

←, →, Home and End move within a line. Tab, Shift-Tab, ↑ and ↓ move between fields, and ↓ goes on into the candidates to **pick** one. Esc drops the pick. Enter goes to the next field, and from the weight on it opens the dialog for the pick or the only candidate. Read any warnings there, and then press Ctrl-Y to write the label, or N or Esc to go back. Ctrl-N starts a new parcel, and Ctrl-Q quits.

## Late parcels
Each new parcel begins on the list of the **starting day**, which is today or the day that `--day` gave. Page Up goes back a day, as far as seven days, and Page Down comes forward again. What you typed and answered stays. For example, `EE468320919SE` fits nothing on 2027-01-07, and Page Up finds Cara Hall's parcel. Without `--day`, the starting day moves forward at your first key after midnight.

## Limits
- A doubted character costs its points twice if you give it both in its line and as an answer about its position. That can change the candidates' order.
- A highlighted mark doesn't show whether it's doubted. So `~` seems to do nothing there, and a second `~` takes the doubt back.
- Ctrl-N does nothing in the dialog, and doesn't say so. If you type on, the first N closes the dialog, and the rest goes into the old parcel's form.
- The next key clears a refusal from the bottom line, so it's easy to miss. Typing `JOÃN` leaves `JON`.
- Only a label's file stops a second label. Once it's moved out of the folder, the shipment can be labelled again with no warning.
- If the disk fails at the last step, when the folder is synced, the form says "Can't write the label" though the file is there. Another try says that the shipment already has a label.
- A suspect blank that ends a line with no closing gap is named in "Next", but isn't highlighted in the line. To see it, type `2760 GRAYFOR` in Town, and press Space and Delete.

## What's proved
`stet prove` shows that these hold for every input, from the key that the terminal library reports to the call that saves the file.

- **Typing.** Typing, erasing and answering do what the table says. They change nothing else that you typed, except that changing a line drops the answers about its marks. An answer is kept for the question that was on the screen.
- **Undoing.** If you've typed in no line since an answer, undoing back to it puts back exactly the marks that you had.
- **Candidates.** They're just the shipments on the form's list that fit your marks and answers, each once, with the fewest points first. A given difference in weight costs the points that NOTES.md says. No candidate contradicts a certain character, where the paper beside a line counts as blank.
- **Questions.** Of the smudges that you haven't answered or given up on, the form asks about one that separates the most pairs of candidates, where likelier pairs count for more. If none separates a pair, it chooses in the same way among the positions that you can count to, apart from those that you've answered, given up on, or marked with `?` or `~`. It asks about a suspect only if nothing fits.
- **True answers.** If what you typed fits your parcel, a true answer keeps it a candidate on its day's list, whichever list was shown. An answer of `?` or `*` always keeps it.
- **Choosing.** While several shipments fit, the dialog opens only for one that you picked with ↑ or ↓. The form can't change while it's open, and changing the day closes it. Only Ctrl-Y confirms the label.
- **Warnings.** A weight counts as far off just when it differs from the listed one by more than both 80 g and 8%. The dialog's count of the shipments that your guesses rule out is right.
- **Labels.** A label is written only for the shipment that you confirmed, which is on that day's list. It holds that shipment's name, address and number. The number passes its check digit, and no other on the list is the same. The form doesn't report a label as written until it's saved, and writes no other file.
- **Days.** Page Up and Page Down move one day, within their range, and the list that's searched is always that day's. The starting day never moves back, and at midnight only a form with nothing typed, answered or picked moves to the new list. Neither these keys nor midnight change what you typed or answered, and midnight doesn't change the label in the dialog.
- **Nothing is stale.** The candidates, what "Next" says and the "Check digit" line are always worked out from what the form holds now.

## What's only tested
`stet test --scripts` tries these on examples and random inputs, and compares some with slow, plain models.

- **Keys.** Tests cover decoding each key and handing it to the form, which keys erase or move the cursor, and that plain text is never taken for Ctrl-Y. They also cover pasting, typing the weight, and starting a new parcel after Ctrl-N or a saved label.
- **The screen.** All that's drawn rests on tests, including the heading, the highlights and the dialog's warnings.
- **Ranks.** Tests cover the table of look-alikes, working out a candidate's points, and the order of ties.
- **Advice.** Tests cover finding the suspects, the counts in "Next", which answer it says to recheck, and whether the "Check digit" line is right.
- **The list.** The proofs take for granted that no listed line starts with a blank or is wider than its column. That rests on tests, as does the rest of the made-up list.
- **Files.** Tests cover a label's layout, weight and date, a full disk, and refusing a second label, even when two desks confirm at once.
- **Running.** Tests cover the options, today's date, and keeping up after a long paste.

It isn't proved that the program never meets an internal error. Some indexes and sums are checked as it runs, and if such a check fails on a key, the form says so and stays as it was.

NOTES.md has the finer rules, and AGENTS.md has a map of the code.
