"""Writes a Go module for a test, and runs commands in it."""
import os
import subprocess
from pathlib import Path


def write(path, text, folder="module"):
    file = Path(folder, path)
    file.parent.mkdir(parents=True, exist_ok=True)
    file.write_text(text)


def run(*command, folder="module", exit_code=0):
    """With an exit code of None, it's up to the caller to look at that."""
    environment = os.environ | {"CGO_ENABLED": "0", "GOTOOLCHAIN": "local"}
    result = subprocess.run(command, cwd=folder, env=environment, text=True, capture_output=True)
    assert exit_code is None or result.returncode == exit_code, result.stderr[:2000]
    return result
