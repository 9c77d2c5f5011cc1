#!/usr/bin/env python3
# A copy has its store's access control list, and never the default one of its folder.
import os
import struct
import subprocess
import sys

ACCESS, DEFAULT = "system.posix_acl_access", "system.posix_acl_default"


def acl(user, for_user, for_group, mask, for_others):
    entries = [(0x01, 6, -1), (0x02, for_user, user), (0x04, for_group, -1), (0x10, mask, -1),
               (0x20, for_others, -1)]
    return struct.pack("<I", 2) + b"".join(struct.pack("<HHi", *entry) for entry in entries)


def copy(new):
    subprocess.run([os.environ["PROGRAM"], "copy", "db", new], check=True)
    found = os.getxattr(new, ACCESS) if ACCESS in os.listxattr(new) else None
    return os.stat(new).st_mode & 0o777, found


subprocess.run([os.environ["PROGRAM"], "create", "db", "--pages", "1"], check=True)
os.chmod("db", 0o640)
os.mkdir("shared")
try:
    os.setxattr("shared", DEFAULT, acl(1234, 6, 6, 6, 4))
except (AttributeError, OSError):
    with open(os.environ["SKIP_FILE"], "w") as reason:
        reason.write("this disk has no ACLs")
    sys.exit(0)

assert copy("shared/plain") == (0o640, None)

# The mode is still 640, but the group is kept out.
one_reader = acl(4321, 4, 0, 4, 0)
os.setxattr("db", ACCESS, one_reader)
assert copy("listed") == copy("shared/listed") == (0o640, one_reader)

# Everyone may read but one user, whom the list wouldn't stop in a file of mode 604.
os.setxattr("db", ACCESS, acl(4321, 0, 4, 4, 4))
open("empty", "w").close()
os.chmod("empty", 0o604)
assert copy("empty")[0] == 0o600
