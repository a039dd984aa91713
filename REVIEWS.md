# Reviews

## 2027-01-07, at 10f1627
I drove the built program on a terminal, and found one bug. The examples start with `--day 2027-01-07`.

### Bug: answering "can't be read" about the paper beside a line loses a late parcel
The parcel is Erin Davis's LZ440327917BE, to 37 MILL LANE, 1088 ASHCOMBE, on the list for 2027-01-06. The paper before the house number is scuffed, and looks blank.

- **Input.** In Street type a space, `~` and `37 MILL LANE`, and in Town `1088`. All that is true, and on her day's list she's the only candidate. On today's, "Next" says "nothing fits. Recheck Street, mark 1  1 ×1". Answer `?`, for "can't be read", in "Look at". Then press Page Up.
- **Right answer.** She's still a candidate for 2027-01-06. Rule 7 in NOTES.md says that a true answer keeps the parcel, "wherever that mark lies and whichever list was shown when I answered", and the clerk has said nothing false.
- **What it did.** The street became `?37 MILL LANE*`. Today's only candidate is then a stranger's, Priya Johnson's to 137 MILL LANE, with five dots, and Enter offers its label with no warning. After Page Up nothing fits, and there's no suspect. Backspace brings her back.

The same happens without the `~`, and not with an answer of Space or `*`. The program follows two other rules here, that a suspect becomes `?` and that `?` is always a character. So if "can't be read" isn't meant as a true answer about blank paper, it's rule 7 and the table of keys that need to say so.

### For the owner to decide
Each of these looks deliberate, and could hurt a clerk.

- **A wrong guess can leave a stranger as the only candidate.** Lena Johnston's number begins RB95062368. Typed as `RB95062367~`, it leaves only Dan Patel's, with five dots, since 8 isn't a look-alike of 7. His weight is 85 g more than hers.
- **A wrong answer about a position is never rechecked.** With name `*MORRI` and town `3806`, answer `L` for Tracking, character 1, and then type `CB` in Tracking. The `L` stands, and nothing fits. The form advises doubting a character, and says that no number can have that shape. Neither message points to the answer.
- **An ignored weight isn't mentioned in "Write this label?".** With `RB950623688SE`, listed at 0.928 kg, and the weight `20.0001`, the dialog gives no warning, and covers most of the flag beside the weight. With `0.00` and then Enter, there's never a flag.
- **A refused letter is easy to miss.** Typing `JOÃN` in Name leaves `JON*`, and the `N` clears the refusal from the status line. A paste does the same on a terminal that doesn't mark pastes.
- **Only the file stops a second label.** Once it's moved out of the folder, as it might be after printing, the same shipment is labelled again with no warning.

### Tried, and found right
- The ticket's cases, and changing the day at both ends, with the label's dialog open, over a leap day and at the calendar's ends.
- About 7,200 screens of random damaged labels, weights, answers, undoing and changes of day, against a model written apart in Python. The candidates, order, dots, question, counts, highlights and check digit all agreed. All 2,400 numbers on the eight lists pass their check digit, and differ.
- A labels folder that's a link, a broken link or a file, or has an odd name. A write that's cut short leaves no file, and keeps the form. Of two desks that started on different days and confirm at once, just one writes.
- Pastes with control characters, invalid UTF-8 and 2 million characters, odd and huge weights, time zones, tiny terminals, and no terminal.
- Speed. The most ambiguous scraps that I could make take up to 30 ms a key. A paste that arrives as plain keys takes about 1.5 ms a character, so 55 s for 35,000 on one line.

## 2027-01-07, at 86bb326
A second look at the same code, where the first didn't go: editing and picking, the terminal, and a disk that's slow or failing. I found no new bug. The one above is still there. The examples start with `--day 2027-01-07`.

### For the owner to decide
None of these clearly breaks a rule, but each could mislead a clerk.

- **One doubtful character can be charged twice, which changes the order.** Type `RB95` and the weight `0.95`, and answer `8~` for Tracking, character 10. Ian Johnston is first, with four dots. The line doesn't show that answer, so type the rest of it, `062368~`. Nothing new tells the candidates apart, but he falls to second, with three dots, and Ian Foster from two to none. Typed without the answer, the same line leaves him first.
- **A desk that's left open past midnight can't reach the new day's list.** Page Down says "That's the latest list.", and the heading doesn't stand out, though the list is now yesterday's. Ctrl-N doesn't help. Only a restart does, and nothing says so.
- **"Can't write the label" can leave a label.** If the disk fails at the last step, syncing the folder, the file is already there. Trying again says "this shipment already has a label", as if another parcel had taken the number. I forced that error with strace.
- **A highlighted mark doesn't show whether it's doubtful.** In `R9950623688SE` the first 9 is the suspect. Doubting it with `~`, in the line, leaves it drawn just as it was, so the key seems to have failed, and a second press takes the doubt back.
- **Ctrl-N does nothing while "Write this label?" is open, and doesn't say so.** If the clerk types on, the first `N` closes the dialog, and the rest goes to the old parcel's form.

### Tried, and found right
- About 12,700 random keys and pastes on a terminal, against a model written apart in Python: editing in the middle of a line, the cursor, the focus, answers, undoing, picking, the dialog and changing the day. The lines, the number of candidates and the 12 labels all agreed, and nothing panicked.
- Picking each of the 2,400 shipments on the eight lists with ↓. The pick is always in sight, and survives resizing down to 1 by 1 and back.
- Keys sent in one burst with Ctrl-Y, including Ctrl-Q, Ctrl-C and a second Ctrl-Y. Each time just one label was written.
- A write that takes 3 s, with keys typed meanwhile, and one that fails or is killed before the file has its name. No label is left by a failure, and the next try works.
- Moving or removing the labels folder while the form runs, a nested one that's missing, and badly formed options.
- Ctrl-Z with and without a shell to return to, Ctrl-S, other terminals' Home, End and Page Up, function keys, mouse reports, a scanner's CR LF, and no colors.
- Text whose bytes resemble Ctrl-Y, such as `’` and `™`, on a terminal that was set to strip the eighth bit. None wrote a label.
