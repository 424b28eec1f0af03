"""Times requests."""
import time

from service import call


def timed(request):
    """Returns the seconds that the function took, and its result."""
    started = time.monotonic()
    result = request()
    return time.monotonic() - started, result


def time_delete(network):
    seconds, _ = timed(lambda: call(204, "DELETE", network))
    return seconds


def delete_about_as_quickly(network, seconds_when_new):
    """The margin is for a machine that's busy with the other scripts."""
    took, allowed = time_delete(network), 3 * seconds_when_new + 5
    assert took < allowed, f"the delete took {took:.0f} s, and may take {allowed:.0f} s"
