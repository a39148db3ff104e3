"""Runs the built program, $PROGRAM, for the scripts in this folder."""
import contextlib
import fcntl
import os
import pty
import select
import struct
import subprocess
import termios


def briefing(name):
    command = [os.environ["PROGRAM"], name, "--briefing"]
    return subprocess.run(command, capture_output=True, text=True, timeout=50)


class Editor:
    """The editor on an 80x24 terminal of its own. A `with` block begins once it has drawn the
    screen, and kills it at the end."""

    def __init__(self, name, pass_fds=()):
        self.keyboard, terminal = pty.openpty()
        fcntl.ioctl(terminal, termios.TIOCSWINSZ, struct.pack("4H", 24, 80, 0, 0))
        command = [os.environ["PROGRAM"], name]
        self.process = subprocess.Popen(command, stdin=terminal, stdout=terminal, pass_fds=pass_fds)
        os.close(terminal)

    def __enter__(self):
        screen = b""
        while b"Diagram" not in screen:
            screen += os.read(self.keyboard, 4096)
        return self

    def __exit__(self, *_):
        self.process.kill()
        self.process.wait()
        os.close(self.keyboard)

    def type(self, keys):
        os.write(self.keyboard, keys)

    def skip_output(self, timeout):
        """Takes some output, since the editor waits if nobody does. Returns whether any came."""
        is_ready = select.select([self.keyboard], [], [], timeout)[0]
        return bool(is_ready and os.read(self.keyboard, 65536))

    def exit_code(self, timeout):
        """Waits for the editor to end, and fails if it falls silent without ending."""
        with contextlib.suppress(OSError):  # The terminal closes when the editor ends.
            while self.skip_output(timeout):
                pass
        return self.process.wait(timeout)
