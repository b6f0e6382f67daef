"""What the scripts here share. Each tests the built program, $PROGRAM, in an empty folder."""
import os
import shlex
import shutil
import subprocess
from pathlib import Path
from textwrap import dedent

PROGRAM = os.environ["PROGRAM"]
ROOT = Path(__file__).resolve().parent.parent
EXAMPLE = "python3 examples/peer.py"


def install_peers():
    """Copies the implementations into the script's folder, so that a command can name them briefly."""
    shutil.copy(ROOT / "test/peer.py", ".")
    shutil.copy(ROOT / "test/rogue.py", ".")
    shutil.copytree(ROOT / "examples", "examples")


def write(name, text):
    Path(name).write_text(dedent(text).lstrip())


def run(arguments, code, **options):
    """Runs the relay, and checks its exit code. The options are for subprocess.run."""
    options = {"stdout": subprocess.PIPE, "stderr": subprocess.PIPE, "text": True, **options}
    result = subprocess.run([PROGRAM, *shlex.split(arguments)], **options)
    assert result.returncode == code, f"{arguments}: exit {result.returncode}\n{result.stdout}{result.stderr}"
    return result


def check(arguments, code, output):
    """Also checks all that it prints."""
    result = run(arguments, code)
    assert result.stdout == dedent(output).lstrip(), f"{arguments}:\n{result.stdout}"
    return result
