#!/usr/bin/env python3
"""README.md's example runs as it's shown, on another port, and prints what its comments say."""
import os
import pathlib
import signal
import subprocess

ROOT = pathlib.Path(__file__).resolve().parents[1]

section = (ROOT / "README.md").read_text().split("## Try it\n")[1].split("\n## ")[0]
lines = [line.replace(":9000", f":{os.environ['PORT']}") for line in section.splitlines() if line.startswith("    ")]
expected = [line.split("  # ")[1] for line in lines if "  # " in line]

pathlib.Path("tmp").mkdir()
pathlib.Path("tmp/main").symlink_to(os.environ["PROGRAM"])
pathlib.Path("examples").symlink_to(ROOT / "examples")
command = ["bash", "-e", "-c", "\n".join(lines)]
env = {**os.environ, "TMPDIR": os.getcwd()}
with subprocess.Popen(command, env=env, stdout=subprocess.PIPE, text=True, start_new_session=True) as shell:
    try:
        output, _ = shell.communicate(timeout=120)
    except subprocess.TimeoutExpired:
        os.killpg(shell.pid, signal.SIGKILL)
        raise

listening, *printed = [" ".join(line.split()) for line in output.splitlines()]
assert shell.returncode == 0 and listening.startswith("listening") and printed == expected, output
