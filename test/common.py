"""What the Python scripts share. They run the built program, $PROGRAM, on the index in "idx"."""
import os
import subprocess
from pathlib import Path

README = Path(__file__).resolve().parent.parent / "README.md"


def put_on_path():
    """Lets a shell run the program as `tagindex`, as README.md does."""
    os.mkdir("bin")
    os.symlink(os.environ["PROGRAM"], "bin/tagindex")
    os.environ["PATH"] = f"{os.path.abspath('bin')}:{os.environ['PATH']}"


def start(*arguments, input_file=os.devnull):
    with open(input_file) as stdin:
        command = [os.environ["PROGRAM"], "idx", *arguments]
        return subprocess.Popen(command, stdin=stdin, stdout=subprocess.PIPE)


def measure(*arguments, input_file=os.devnull):
    """Runs a command, which has to succeed. Returns the bytes that it prints, and what it used."""
    with start(*arguments, input_file=input_file) as process:
        output = process.stdout.read()
        _, status, usage = os.wait4(process.pid, 0)
        process.returncode = os.waitstatus_to_exitcode(status)
    assert process.returncode == 0, f"{arguments[0]} failed"
    return output, usage


def run(*arguments, input_file=os.devnull):
    """Runs a command, which has to succeed, and returns the text that it prints."""
    return measure(*arguments, input_file=input_file)[0].decode()


def save_input(lines):
    """Saves lines for a command to read, and returns the file's name."""
    with open("input", "w") as file:
        file.writelines(lines)
    return "input"


def save_sequence(last, step=1):
    """Does the same for the records from 1 to `last`."""
    subprocess.run(f"seq 1 {step} {last} > input", shell=True, check=True)
    return "input"


def has_journal():
    return os.path.exists("idx/journal")


def kill(process):
    process.kill()
    process.communicate()
    assert process.returncode in (0, -9)


def kill_beside_journal(change):
    """Kills a change once it has saved its journal, unless it gets done first."""
    while change.poll() is None and not has_journal():
        pass
    kill(change)


def leave_journal(*arguments, input_file, reset):
    """Leaves the journal of a killed change. That can take a few tries, each after a `reset`."""
    for _ in range(200):
        reset()
        kill_beside_journal(start(*arguments, input_file=input_file))
        if has_journal():
            return
    raise AssertionError("no kill left a journal")
