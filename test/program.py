# Runs the built program for the scripts in this folder, and reads what it prints.
import os
import subprocess


# Gives a command the model as its input, expects this exit code, and returns the output.
def taylor(model, command, *options, exit_code=0):
    arguments = [os.environ["PROGRAM"], command, "-", *options]
    done = subprocess.run(arguments, input=model, text=True, capture_output=True)
    assert done.returncode == exit_code, (model, done.stderr)
    return done.stdout


# Runs `fly`. `source` is the printed routine. Each row has a note, which is empty but for an event.
class Flight:
    def __init__(self, model, *options, exit_code=0):
        printed = taylor(model, "fly", *options, exit_code=exit_code)
        before, table = printed.split("# The flight from")
        assert before == "" if "--no-routine" in options else before.endswith("\n\n"), before
        self.source = before[:-2]

        lines = table.splitlines()[1:]
        parts = [line.partition("  # ") for line in lines if not line.startswith("#")]
        self.rows = [[float(cell) for cell in cells.split()] for cells, _, _ in parts]
        self.notes = [note for _, _, note in parts]
        self.last_line = lines[-1]

    def times(self, note):
        return [row[0] for row, own in zip(self.rows, self.notes) if own == note]


# Returns the names that a printed routine defines.
def load(source):
    routine = {}
    exec(source, routine)
    return routine
