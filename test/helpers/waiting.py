# The one way that a script waits for the page.
import sys, time


def wait_for(read, wanted, explain=lambda: "", seconds=30, every=0.02):
    """Calls `read` until it gives `wanted`, and fails the script if that takes too long."""
    deadline = time.monotonic() + seconds
    while True:
        # A slow read mustn't use up the page's time, so the last one begins after the deadline.
        is_last_read = time.monotonic() > deadline
        found = read()
        if found == wanted:
            return
        if is_last_read:
            sys.exit(f"Expected {wanted}, but found {found}. {explain()}")
        time.sleep(every)
