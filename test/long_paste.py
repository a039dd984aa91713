#!/usr/bin/env python3
# Pastes far more than a label holds into each field of the built program, and checks that it keeps
# answering.
import os, pty, select, termios, time

size = 200_000
margins = [" ", "* ", " ~"]

backspace, shift_tab, page_up, page_down = "\x7f", "\x1b[Z", "\x1b[5~", "\x1b[6~"
ctrl_n, ctrl_q = "\x0e", "\x11"

pid, terminal = pty.fork()
if pid == 0:
    termios.tcsetwinsize(0, (24, 80))
    os.execve(os.environ["PROGRAM"], ["torn-label", "--day", "2027-01-07"], {"TERM": "xterm"})
os.set_blocking(terminal, False)


def press(keys, expected):
    """Types the keys, and waits until the program has drawn the text."""
    unsent, drawn, deadline = keys.encode(), b"", time.monotonic() + 20
    while unsent or expected.encode() not in drawn:
        if time.monotonic() > deadline:
            os.kill(pid, 9)
            raise SystemExit(f"it didn't show {expected!r}")
        readable, writable, _ = select.select([terminal], [terminal] if unsent else [], [], 1)
        if readable:
            drawn += os.read(terminal, 65536)
        if writable:
            unsent = unsent[os.write(terminal, unsent[:1024]):]


def pasted(text):
    return f"\x1b[200~{text}\x1b[201~"


def among(margin, scrap):
    """A paste of the scrap, with a great deal of blank paper on each side."""
    paper = margin * (size // 2 // len(margin))
    return pasted(paper + scrap + paper)


def keeps_up(subject, presses, seconds):
    """Makes each press in turn, and checks how long they take in all."""
    start = time.monotonic()
    for keys, expected in presses:
        press(keys, expected)
    assert time.monotonic() - start < seconds, f"it didn't keep up with {subject}"


press("", "300 candidates")
for tabs, piece in [
    (0, "*8~"), (1, "?"), (2, "A*"), (3, "*?"), (4, "9"), (1, " "), (2, " ~"), (3, "* "),
]:
    press("\t" * tabs + pasted(piece * (size // len(piece))) + "12345é", "plain ASCII")
    press(ctrl_n, "Ctrl-N")

# Each of these 40 edits works out what "Next" says again, and changes the status line.
edits = [(" é", "plain ASCII"), (backspace, "Ctrl-N")] * 20

# So does each change of day.
days = [(page_up * 8, "earliest"), (page_down, "Ctrl-N"), (page_down * 7, "latest")]

# A scrap among that many blanks can still have a smudge or a suspect.
for margin in margins:
    for scrap, question in [("*?ORRI*", "again"), ("*XORRI*", "Recheck")]:
        press("\t" + among(margin, scrap), question)
        keeps_up("the question", edits, seconds=20)
        keeps_up("the days", days, seconds=8)
        press(ctrl_n, "300 candidates")

# The advice about an answer, and the warning about guesses, each search the list again.
for margin in margins:
    press(shift_tab + "!\t\t" + among(margin, "*ORRI*"), "answer")
    keeps_up("the advice", edits, seconds=20)
    press(ctrl_n, "300 candidates")

    press("RB95062367~\t" + among(margin, "*") + "\r\r\r\r", "guesses")
    keeps_up("the warning", [("n", "Ctrl-N"), ("\r", "guesses")] * 20, seconds=20)
    press("n" + ctrl_n, "300 candidates")

press(ctrl_q, "")
assert os.waitpid(pid, 0)[1] == 0
