#!/usr/bin/env python3
# Pastes far more than a label holds into each field of the built program, and checks that it keeps
# answering.
import os, pty, select, termios, time

size = 200_000

pid, terminal = pty.fork()
if pid == 0:
    termios.tcsetwinsize(0, (24, 80))
    os.execve(os.environ["PROGRAM"], ["torn-label", "--day", "2027-01-07"], {"TERM": "xterm"})
os.set_blocking(terminal, False)


def press(keys, expected):
    """Types the keys, and waits until the program has drawn the text."""
    unsent, drawn, deadline = keys.encode(), b"", time.monotonic() + 20
    while unsent or expected.encode() not in drawn:
        if time.monotonic() > deadline:
            os.kill(pid, 9)
            raise SystemExit(f"it didn't show {expected!r}")
        readable, writable, _ = select.select([terminal], [terminal] if unsent else [], [], 1)
        if readable:
            drawn += os.read(terminal, 65536)
        if writable:
            unsent = unsent[os.write(terminal, unsent[:1024]):]


press("", "300 candidates")
for tabs, piece in [
    (0, "*8~"), (1, "?"), (2, "A*"), (3, "*?"), (4, "9"), (1, " "), (2, " ~"), (3, "* "),
]:
    paste = "\x1b[200~" + piece * (size // len(piece)) + "\x1b[201~"
    press("\t" * tabs + paste + "12345é", "plain ASCII")
    press("\x0e", "Ctrl-N")

# A scrap among that many blanks can still have a smudge or a suspect. Each of the 40 keys after it
# works out the question again, and is waited for.
for margin in [" ", "* ", " ~"]:
    for scrap, question in [("*?ORRI*", "again"), ("*XORRI*", "Recheck")]:
        paper = margin * (size // 2 // len(margin))
        press("\t\x1b[200~" + paper + scrap + paper + "\x1b[201~", question)
        start = time.monotonic()
        for _ in range(20):
            press(" é", "plain ASCII")
            press("\x7f", "Ctrl-N")
        assert time.monotonic() - start < 20, "it didn't keep up"

        # So does each change of day.
        start = time.monotonic()
        press("\x1b[5~" * 8, "earliest")
        press("\x1b[6~", "Ctrl-N")
        press("\x1b[6~" * 7, "latest")
        assert time.monotonic() - start < 8, "it didn't keep up with the days"
        press("\x0e", "300 candidates")

# The advice about an answer, and the warning about guesses, search the list again as they're drawn.
for margin in [" ", "* ", " ~"]:
    paper = margin * (size // 2 // len(margin))
    press("\x1b[Z!\t\t\x1b[200~" + paper + "*ORRI*" + paper + "\x1b[201~", "answer")
    start = time.monotonic()
    for _ in range(20):
        press(" é", "plain ASCII")
        press("\x7f", "Ctrl-N")
    assert time.monotonic() - start < 20, "it didn't keep up with the advice"
    press("\x0e", "300 candidates")

    press("RB95062367~\t\x1b[200~" + paper + "*" + paper + "\x1b[201~\r\r\r\r", "guesses")
    start = time.monotonic()
    for _ in range(20):
        press("n", "Ctrl-N")
        press("\r", "guesses")
    assert time.monotonic() - start < 20, "it didn't keep up with the warning"
    press("n\x0e", "300 candidates")

press("\x11", "")
assert os.waitpid(pid, 0)[1] == 0
