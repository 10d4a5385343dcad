#!/usr/bin/env python3
# Runs the built program on a large book, with one line in a real encoding other than UTF-8.
import subprocess

from helpers import PROGRAM

LINES = subprocess.check_output([PROGRAM, "generate", "--passages", "50000"]).split(b"\n")


def run(command, line, at):
    book = b"\n".join(LINES[:at] + [line] + LINES[at:])
    with open("book", "wb") as file:
        file.write(book)
    return subprocess.run([PROGRAM, command, "book"], capture_output=True, text=True, timeout=30)


for encoding in "cp1252 mac_roman shift_jis euc_jp iso2022_jp gbk big5 utf-16".split():
    prose = "A café" if encoding in ["cp1252", "mac_roman"] else "北 → 川"
    for at in [0, len(LINES) // 2, len(LINES)]:
        refusal = f"book:{at + 1}: this isn't UTF-8: save the book as UTF-8\n"
        for command in ["check", "route"]:
            done = run(command, prose.encode(encoding), at)
            assert (done.returncode, done.stdout, done.stderr) == (2, "", refusal), (encoding, at)

# Reads end in the middle of this line's characters, which mustn't look like another encoding.
done = run("check", ("é北🙂" * 500_000).encode(), len(LINES) // 2)
assert (done.returncode, done.stderr) == (1, ""), done.stderr
