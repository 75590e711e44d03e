#!/usr/bin/env python3
# Delays the built program's calls on files with strace, ends it, and looks for its edit. The
# simulated machine can't show this, since it never kills a program that's slow after a signal.
import fcntl, json, multiprocessing, os, pty, select, shutil, signal, struct, subprocess, sys
import tempfile, termios, time


class Editor:
    """The program, on a terminal, with its chart in another folder than the one it starts in."""

    def __init__(self):
        top = os.path.abspath(tempfile.mkdtemp(dir="."))
        self.folder, self.chart = f"{top}/start", f"{top}/family.json"
        self.rescue = f"{self.folder}/kinship-unsaved-1.json"
        os.mkdir(self.folder)
        with open(self.chart, "w") as file:
            json.dump({"people": [{"id": 1, "name": "Ann", "is_living": True}]}, file)
        program = os.path.abspath(os.environ["PROGRAM"])
        self.tracer = None
        self.pid, self.terminal = pty.fork()
        if self.pid == 0:
            fcntl.ioctl(0, termios.TIOCSWINSZ, struct.pack("HHHH", 24, 80, 0, 0))
            os.chdir(self.folder)
            os.dup2(os.open(f"{top}/errors", os.O_WRONLY | os.O_CREAT), 2)
            os.execv(program, [program, self.chart])
        self.errors = f"{top}/errors"

    def read_for(self, seconds):
        output, end = b"", time.monotonic() + seconds
        while time.monotonic() < end:
            try:
                if self.terminal is not None and select.select([self.terminal], [], [], 0)[0]:
                    output += os.read(self.terminal, 65536)
            except OSError:  # It has ended.
                pass
            time.sleep(0.01)
        return output

    def press(self, keys, expected):
        os.write(self.terminal, keys.encode())
        output, end = b"", time.monotonic() + 30
        while expected.encode() not in output:
            assert time.monotonic() < end, f"it didn't show {expected}"
            output += self.read_for(0.05)

    def delay(self, calls, seconds, *filters):
        command = ["strace", "-f", "-o", "/dev/null", "-p", str(self.pid), *filters]
        command += ["-e", f"inject={calls}:delay_enter={seconds}s"]
        self.tracer = subprocess.Popen(command, stderr=subprocess.PIPE)
        assert b"attached" in self.tracer.stderr.readline()

    def end(self, ending, within):
        end = time.monotonic() + within
        if ending == "close":
            os.close(self.terminal)
            self.terminal = None
        else:
            os.kill(self.pid, signal.SIGTERM)

        # It can't be waited for while strace holds one of its other threads.
        while open(f"/proc/{self.pid}/stat").read().split()[2] != "Z":
            assert time.monotonic() < end, f"it didn't end within {within} s"
            self.read_for(0.05)
        assert "grace period" not in open(self.errors).read(), "it was cut off"

    def stop(self):
        os.kill(self.pid, signal.SIGKILL)
        if self.tracer:
            self.tracer.kill()
            self.tracer.wait()
        os.waitpid(self.pid, 0)


def has_zed(path):
    return os.path.exists(path) and "Zed" in [one["name"] for one in json.load(open(path))["people"]]


def hung_save(editor, ending):
    editor.delay("%file", 300, "-P", editor.chart)
    editor.press("aZed", "Zed")
    editor.press("\r", "")
    editor.read_for(3)
    editor.end(ending, within=15)
    assert has_zed(editor.rescue)


def slow_save(editor, ending, seconds, writable):
    if writable == "chart only":
        os.rmdir(editor.folder)
    if writable == "rescue only":
        os.remove(editor.chart)
    editor.delay("fsync", seconds)
    editor.press("aZed", "Zed")
    editor.press("\r", "")
    editor.read_for(0.5)
    editor.end(ending, within=2 * seconds + 10)
    assert has_zed(editor.chart) or has_zed(editor.rescue)


def run(case):
    check, *arguments = case
    editor = Editor()
    try:
        editor.press("", "Family chart")
        check(editor, *arguments)
    except AssertionError as problem:
        return f"{check.__name__} {arguments}: {str(problem) or 'Zed is lost'}"
    finally:
        editor.stop()


def can_trace():
    command = ["strace", "-o", "/dev/null", "true"]
    return shutil.which("strace") and subprocess.run(command).returncode == 0 and os.geteuid() == 0


if not can_trace():
    with open(os.environ["SKIP_FILE"], "w") as file:
        file.write("it needs strace, and root's right to attach it")
    sys.exit(0)

cases = []
for ending in ["close", "term"]:
    cases.append((hung_save, ending))
    for writable in ["both", "chart only", "rescue only"]:
        cases += [(slow_save, ending, seconds, writable) for seconds in [3, 6, 18]]
with multiprocessing.get_context("fork").Pool(len(cases)) as pool:
    problems = [problem for problem in pool.map(run, cases, 1) if problem]
if problems:
    sys.exit("\n".join(problems))
