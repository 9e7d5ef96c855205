"""Opens the built server's page in Chromium, for a script that has the server running."""
import contextlib
import os
import pathlib
import sys

import chromium
import server


def skip_without_chromium(reason):
    if not chromium.PATH:
        pathlib.Path(os.environ["SKIP_FILE"]).write_text(reason)
        sys.exit()


@contextlib.contextmanager
def signed_in_tab():
    """Gives a tab that has the admin's session."""
    with chromium.Tab(os.path.abspath("profile")) as tab:
        for cookie in server.cookies:
            tab.send("Network.setCookie", name=cookie.name, value=cookie.value, url=server.URL)
        yield tab


def wait_for_script(tab):
    """The server draws controls with this attribute, and they only work once the script has come."""
    tab.wait_for("[data-stet-presses]", [])


def open_screen(tab, path, selector, texts):
    """Loads a screen afresh, and waits until it shows those texts and its controls work."""
    tab.visit("about:blank")
    tab.wait_for(selector, [])
    tab.visit(server.URL + path)
    tab.wait_for(selector, texts)
    wait_for_script(tab)
