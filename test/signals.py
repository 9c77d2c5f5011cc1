#!/usr/bin/env python3
# A signal ends create and copy promptly, and leaves no hidden file.
import fcntl
import glob
import os
import signal
import subprocess
import time

PROGRAM = os.environ["PROGRAM"]
SIGNALS = [signal.SIGINT, signal.SIGTERM, signal.SIGHUP]
LARGE = "--pages 2000000 --page-size 400 --slots 2"


def start(command, handler=signal.SIG_DFL):
    return subprocess.Popen([PROGRAM] + command.split(), stdout=subprocess.PIPE,
                            stderr=subprocess.PIPE,
                            preexec_fn=lambda: [signal.signal(each, handler) for each in SIGNALS])


def wait_for_hidden_file(process):
    while not glob.glob(".new*"):
        assert process.poll() is None, process.args
        time.sleep(0.001)


def interrupt(process, number):
    process.send_signal(number)
    try:
        assert process.wait(timeout=4) == -number, (process.args, process.returncode)
    finally:
        process.kill()
    assert process.stderr.read() == b""
    assert sorted(os.listdir()) == ["cut", "db", "new"], os.listdir()
    assert os.path.getsize("new") == 0


for name in "db", "cut":
    assert start(f"create {name} --pages 20000 --page-size 400 --slots 2").wait() == 0
os.truncate("cut", 8192)

for number in SIGNALS:
    for command in f"create new {LARGE}", f"copy db new {LARGE}":
        process = start(command)
        wait_for_hidden_file(process)
        interrupt(process, number)

        # This one is waiting for its turn at the new name.
        with open("new") as held:
            fcntl.flock(held, fcntl.LOCK_EX)
            process = start(command)
            time.sleep(0.1)
            interrupt(process, number)

    # This one is waiting for someone to read its list.
    process = start("copy cut new --rescue")
    process.stdout.read(1)
    time.sleep(0.1)
    interrupt(process, number)

# A signal that's ignored, as under nohup, still is.
process = start("copy cut new --rescue", signal.SIG_IGN)
wait_for_hidden_file(process)
for number in SIGNALS:
    process.send_signal(number)
assert process.communicate()[0].count(b"\n") == 20000 and process.returncode == 0

# What SIGKILL leaves is removed by the next try.
os.remove("new")
process = start("copy cut new --rescue")
wait_for_hidden_file(process)
process.kill()
process.wait()
assert glob.glob(".new.*.saving~")
assert start("copy db new").wait() == 0 and not glob.glob(".new*")
