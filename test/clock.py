"""The office's days, and timing and waiting for what the servers do."""
import datetime
import time

# The office's zone is one where it's about noon, so no day ends during the run.
NOW = datetime.datetime.now(datetime.timezone.utc)
ZONE, TODAY = f"OFF{NOW.hour - 12}", NOW.date()


def day(offset):
    return str(TODAY + datetime.timedelta(days=offset))


def zone_with_midnight_in(seconds):
    """Returns a time zone in which TODAY ends that much later."""
    midnight = datetime.datetime.combine(TODAY, datetime.time(), datetime.timezone.utc)
    ahead = midnight + datetime.timedelta(days=1, seconds=-seconds) - datetime.datetime.now(midnight.tzinfo)
    size = abs(int(ahead.total_seconds()))
    sign = "-" if ahead.total_seconds() > 0 else "+"
    return f"OFF{sign}{size // 3600}:{size // 60 % 60:02}:{size % 60:02}"


def timed(what, work):
    began = time.monotonic()
    result = work()
    print(f"{what}: {time.monotonic() - began:.2f} s", flush=True)
    return result


def wait_until(what, is_done, seconds=90):
    deadline = time.monotonic() + seconds
    while not is_done():
        assert time.monotonic() < deadline, f"gave up waiting until {what}"
        time.sleep(0.02)
