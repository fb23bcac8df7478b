#!/usr/bin/env python3
"""Runs the built program on files whose system calls really fail and hang.

A seccomp filter hands the program's reads and opens to this script, which lets each one go on,
fails it with EIO or never answers it. A reader that hangs is also traced, so that its parent can't
reap it, as if it were stuck in a driver.
"""
import ctypes, errno, fcntl, os, platform, select, signal, socket, struct, subprocess, sys, time

BLOCK, MIB = 4096, 1 << 20
PREAD, PREADV2, GETDENTS = 17, 327, 217
LOOKUPS = [257, 262, 267, 332, 437]  # openat, newfstatat, readlinkat, statx and openat2
NOTIF_RECV, NOTIF_SEND = 0xC0502100, 0xC0182101
PTRACE_SEIZE, WAIT_ALL = 0x4206, 0x40000000
libc = ctypes.CDLL(None, use_errno=True)


def skip(reason):
    with open(os.environ["SKIP_FILE"], "w") as file:
        file.write(reason)
    sys.exit(0)


def install_filter(channel):
    calls = [PREAD, PREADV2, GETDENTS] + LOOKUPS
    code = [(0x20, 0, 0, 0)]  # Load the call's number.
    code += [(0x15, len(calls) - i, 0, call) for i, call in enumerate(calls)]
    code += [(0x06, 0, 0, 0x7FFF0000), (0x06, 0, 0, 0x7FC00000)]  # Allow it, or ask this script.
    rules = ctypes.create_string_buffer(b"".join(struct.pack("HBBI", *line) for line in code))
    libc.prctl(38, 1, 0, 0, 0)  # PR_SET_NO_NEW_PRIVS
    listener = libc.syscall(317, 1, 8, struct.pack("HP", len(code), ctypes.addressof(rules)))
    socket.send_fds(channel, [b"."], [listener])


def memory(pid, address, size):
    with open(f"/proc/{pid}/mem", "rb", buffering=0) as file:
        return os.pread(file.fileno(), size, address)


def describe_drive():
    """Leaves out access times, which Linux sets unless the drive is mounted read-only."""
    found = {}
    for folder, _, names in os.walk("drive"):
        for path in [folder] + [f"{folder}/{name}" for name in names]:
            stat = os.lstat(path)
            contents = None if path == folder else read(path)
            found[path] = (stat.st_ino, stat.st_mode, stat.st_mtime_ns, stat.st_ctime_ns, contents)
    return found


class Run:
    """`faults` lists (path, offset, "fail" or "hang"). A folder's offset is None, or
    else how many of the run's calls to list it succeed first."""

    def __init__(self, options, faults, signal_at_hang=None):
        self.faults, self.reads, self.stuck, self.touched_by_parent = faults, [], [], []
        self.listings, self.names = [], set()  # `names` has each part of each path that's used.
        before = describe_drive()
        ours, theirs = socket.socketpair()
        command = [os.environ["PROGRAM"], "run", "drive", "--to", "to"] + options.split()
        try:
            self.process = subprocess.Popen(command, preexec_fn=lambda: install_filter(theirs))
        except subprocess.SubprocessError:
            skip("seccomp notifications aren't available")

        listener = socket.recv_fds(ours, 1, 1)[1][0]
        waiting = select.poll()
        waiting.register(listener, select.POLLIN)
        deadline = time.monotonic() + 60
        try:
            while self.process.poll() is None:
                assert time.monotonic() < deadline, "the rescue hung"
                if any(events & select.POLLIN for _, events in waiting.poll(50)):
                    self.answer(listener)

                # The delay leaves it time to put the stall on record.
                if signal_at_hang and self.stuck and time.monotonic() > self.hung_at + 3:
                    self.process.send_signal(signal_at_hang)
                    signal_at_hang = None
        finally:
            self.process.kill()
        self.code = self.process.wait()

        # This only returns if the reader was killed.
        for pid in self.stuck:
            os.waitpid(pid, WAIT_ALL)
        assert not self.touched_by_parent, self.touched_by_parent
        assert describe_drive() == before, "the source was changed"

    def answer(self, listener):
        notice = bytearray(80)
        try:
            fcntl.ioctl(listener, NOTIF_RECV, notice)
            key, pid, _, call, _, _, *args = struct.unpack("QIIiIQ6Q", notice)
            fault = self.fault_for(pid, call, args)
            if fault == "hang":
                if libc.ptrace(PTRACE_SEIZE, pid, 0, 0) != 0:
                    skip("ptrace isn't available")
                self.stuck.append(pid)
                self.hung_at = time.monotonic()
                return
            error, go_on = (-errno.EIO, 0) if fault else (0, 1)
            fcntl.ioctl(listener, NOTIF_SEND, struct.pack("QqiI", key, 0, error, go_on))
        except (FileNotFoundError, ProcessLookupError):
            pass  # The caller has been killed meanwhile.

    def fault_for(self, pid, call, args):
        if call in LOOKUPS:
            path = memory(pid, args[1], 256).split(b"\0")[0].decode(errors="replace")
        else:
            path = os.path.relpath(os.readlink(f"/proc/{pid}/fd/{args[0]}"))
        self.names.update(path.split("/"))
        if path.split("/")[0] != "drive":
            return None
        if os.path.exists(f"/proc/{self.process.pid}/task/{pid}"):
            self.touched_by_parent.append(path)

        path = path.removeprefix("drive/")
        here = [(at, how) for name, at, how in self.faults if name == path]
        if call in LOOKUPS:
            return None
        if call == GETDENTS:
            self.listings.append(path)
            return next((how for at, how in here if self.listings.count(path) > (at or 0)), None)
        size = args[2] if call == PREAD else struct.unpack("QQ", memory(pid, args[1], 16))[1]
        self.reads.append((path, args[3], args[3] + size))
        return next((how for at, how in here if args[3] <= at < args[3] + size), None)


def read(path):
    with open(path, "rb") as file:
        return file.read()


def incomplete_copy(name):
    [found] = [each for each in os.listdir("to/incomplete") if each.startswith(name)]
    assert found.endswith(".incomplete")
    return read(f"to/incomplete/{found}")


if platform.machine() != "x86_64":
    skip("the system calls' numbers are x86-64's")

sizes = {"a.jpg": 50_000, "atas/junho.odt": 300_000, "mapas/rua.png": 6 * MIB + 5, "velho/x": 9}
for path, size in sizes.items():
    os.makedirs(os.path.dirname(f"drive/{path}"), exist_ok=True)
    with open(f"drive/{path}", "wb") as file:
        file.write(os.urandom(size))
with open("priorities", "w") as file:
    file.write("/mapas\n/atas\n")

bad_bytes = [("mapas/rua.png", MIB + i * BLOCK, "fail") for i in range(20)]
bad_bytes += [("atas/junho.odt", 10 * BLOCK, "hang")]
faults = bad_bytes + [("velho", None, "fail")]

# The first run is killed during a hang.
first = Run("--priorities priorities --timeout 1h", faults, signal_at_hang=signal.SIGKILL)
assert first.code == -signal.SIGKILL and first.reads[0][0] == "mapas/rua.png"

# The second doesn't repeat that read, and gives the last file its first try before any retry.
second = Run("--priorities priorities --timeout 2s", faults)
assert second.code == 1 and len(second.stuck) == 3
assert second.reads[0][0] == "a.jpg" and first.reads[-1] not in second.reads
assert os.listdir("to/rescued/atas") == [] and read("to/rescued/a.jpg") == read("drive/a.jpg")
for path in ["mapas/rua.png", "atas/junho.odt"]:
    expected = bytearray(read(f"drive/{path}"))
    for at in [at for name, at, _ in bad_bytes if name == path]:
        expected[at : at + BLOCK] = bytes(BLOCK)
    assert incomplete_copy(os.path.basename(path)) == expected

missing = read("to/missing.txt").decode()
assert f"missing {MIB}..{MIB + 20 * BLOCK} (4 failures)" in missing
assert 'not fully listed "velho"\n  last trouble: input/output error' in missing

# Ctrl-C doesn't wait for a reader that hangs.
third = Run("--tries 5 --timeout 1h", faults, signal_at_hang=signal.SIGINT)
assert third.code == -signal.SIGINT

# Once the drive behaves, only what was missing is read.
last = Run("--tries 6", [])
assert last.code == 0 and sum(end - start for _, start, end in last.reads) == 21 * BLOCK + 9
subprocess.run(["diff", "-r", "drive", "to/rescued"], check=True)
assert os.listdir("to/incomplete") == []

# A new name is noticed even if the look then fails or hangs. The first call is the probe's.
with open("drive/new", "w") as file:
    file.write("new")
for how in ["fail", "hang"]:
    assert Run("--timeout 2s", [("drive", 2, how)]).code == 2
assert Run("--timeout 2s --moved", [("drive", 2, "hang")]).code == 0
assert read("to/rescued/new") == b"new"

# What's left out is never looked up, listed or read, and the forecast is what a failing run reads.
os.rename("to", "earlier")
with open("limits", "w") as file:
    file.write("0 /velho\n0 *.jpg\n2 /mapas\n")
dead = [("mapas/rua.png", at, "fail") for at in range(MIB, 6 * MIB + 5, BLOCK)]
limited = Run("--limits limits", dead)
assert limited.code == 1 and "mapas" in limited.names
assert not limited.names & {"velho", "x", "a.jpg"}

with open("limits", "w") as file:
    file.write("3 /mapas\n0 *\n")
command = [os.environ["PROGRAM"], "forecast", "to", "--limits", "limits"]
forecast = subprocess.run(command, check=True, capture_output=True, text=True).stdout
failing = Run("--limits limits", dead)
assert forecast.splitlines()[1:] == [f'{len(failing.reads)} "mapas/rua.png"']
assert len(failing.reads) == 5 * MIB // BLOCK + 1

# A file that's asked for again keeps its old copy through a kill and a bad block, and is then
# finished without the option. No other file is read.
assert Run("--tries 9", []).code == 0
with open("to/rescued/atas/junho.odt", "wb") as file:
    file.write(b"saved over")
hang, fail = [[("atas/junho.odt", 10 * BLOCK, how)] for how in ["hang", "fail"]]
runs = [Run("--again /atas --timeout 1h", hang, signal_at_hang=signal.SIGKILL), Run("", fail)]
assert read("to/rescued/atas/junho.odt") == b"saved over"
runs.append(Run("--tries 5", []))
assert [run.code for run in runs] == [-signal.SIGKILL, 1, 0]
assert {path for run in runs for path, _, _ in run.reads} == {"atas/junho.odt"}
subprocess.run(["diff", "-r", "drive", "to/rescued"], check=True)
assert os.listdir("to/incomplete") == []
