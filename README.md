# Torn Label Recovery

A terminal form for a carrier's recovery desk. Type what survives of a parcel's label, and it ranks the day's shipments, highlights the position to look at next, and writes a replacement label once you confirm one.

    stet build
    tmp/main --day 2027-01-07

It needs a terminal of 80 by 24. Without `--day` it uses today's list. The list is made up from the date, and has 300 shipments. Labels go in ./labels, or in the folder that `--labels` names.

## Try it
With the list for 2027-01-07:

1. Type `r8~95?623*se`. That's an R, a doubtful 8, 95, an unreadable character, 623, a gap and SE. Four candidates remain.
2. Press Enter four times, and type the weight, `0.95`. Ian Johnston's parcel is now the likeliest, and the form asks you to look at the tenth character of the number.
3. Press Enter, and type what you find there, `8`. That leaves Lena Johnston's.
4. Press Enter and `y`. The label is in labels/2027-01-07-RB950623688SE.txt.

## Keys
| Key | In a line of the label | In "Look at" |
|-|-|-|
| a character | it's certain | it's what is at that position, and Space means a blank |
| `~` | doubts the character before the cursor, or takes that back | the same, for the last answer |
| `?` | one unreadable character | can't be read, so ask for another position |
| `*` | a gap of any length, or none | that line is gone, so ask about another |
| Backspace, Ctrl-U | erase one, or all | undo one answer, or all |

A line starts as one gap, and you type in front of it. So begin with `*` if the line's start is torn off, and press Delete at the end if you can see that the line ends there. ←, →, Home and End move within a line.

Tab, Shift-Tab, ↑ and ↓ move between fields, and ↓ goes on into the candidates to pick one. Esc drops the pick. Enter goes to the next field, and from the weight on it asks to write the label. Ctrl-N starts a new parcel, and Ctrl-Q quits.

## What's proved
- A candidate never contradicts a character that the form holds as certain, and every listed shipment that fits the marks and answers is a candidate. Turning keys into marks is only tested, and so are the table of look-alikes and looking up a shipment's lines.
- Every shipment's number passes its check digit, and a shipment that's confirmed is on the list. Printing that number on the label is only tested.
- While several shipments fit, one can only be proposed after you've picked it by moving up or down. It's confirmed only by a yes, and is the one that was proposed. Which key does what, and the screen's passing on that answer, are only tested.
- Of the positions that you haven't answered, none scores higher at separating the candidates than the one that's suggested. The score itself is only tested, against a count of every pair.
- Candidates are in order of their penalties. The sizes of those penalties are only tested.

Also only tested: what the check digit says about a scrap, the made-up list, the screen, a full disk, and two desks that label one shipment at once.
