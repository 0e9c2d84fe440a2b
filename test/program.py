# Runs the built program, for all the Python scripts.
import os
import subprocess

LARGEST_SEED = 2**63 - 1
SEEDS = [*range(20), LARGEST_SEED]
SIZES = [(suspects, liars) for suspects in range(3, 7) for liars in range(1, suspects)]


# With no encoding, the output is bytes.
def run(*options, exit_code=0, encoding="utf-8"):
    words = [option if isinstance(option, bytes) else str(option) for option in options]
    result = subprocess.run([os.environ["PROGRAM"], *words], capture_output=True, encoding=encoding)
    assert result.returncode == exit_code, result
    return result


def recipe(seed, suspects, liars):
    return ["--seed", seed, "--suspects", suspects, "--liars", liars]
