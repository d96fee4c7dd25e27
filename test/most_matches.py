#!/usr/bin/env python3
"""Fills the built server with matching uploads, and repeats the one with the longest reply."""
from driver import ignore, serving, upload

MAX_UPLOADS = 400

# JSON spells each of these characters in six bytes.
LONGEST_NAME = "%01" * 200

with serving():
    ignore(["*.o"])
    for count in range(MAX_UPLOADS):
        sent = ("folder" if count % 2 else "release", LONGEST_NAME, {"kite.c": b"", "kite.o": b"%d" % count})
        reply = upload(*sent, key=f"key-{count}")
        assert len(reply["same_as"]) == count

    assert upload(*sent, key=f"key-{count}") == reply
    assert "too_many_uploads" in str(upload(*sent, status=409))
