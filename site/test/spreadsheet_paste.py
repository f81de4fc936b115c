#!/usr/bin/env python3
"""Pastes cells as Excel copies them: as text, with a picture of them beside it.

A page test can't put a picture on the clipboard, so this drives Chromium over the built site.
"""
import functools, http.server, json, os, shutil, signal, subprocess, sys, tempfile, threading, time

COPY_CELLS = r"""(async () => {
  const canvas = document.createElement("canvas")
  const picture = await new Promise(done => canvas.toBlob(done))
  const text = new Blob(["p\t12.5\t40\t1\t-2\nq\t30\t41\t1\t-2\n"], { type: "text/plain" })
  await navigator.clipboard.write([new ClipboardItem({ "text/plain": text, "image/png": picture })])
})()"""


class Browser:
    def __init__(self, program, profile):
        # Chromium reads its commands from descriptor 3, and answers on 4.
        self.process = subprocess.Popen(
            ["sh", "-c", 'exec "$@" 3<&0 4>&1 </dev/null >/dev/null 2>&1', "sh", program,
             "--headless", "--no-sandbox", "--remote-debugging-pipe", f"--user-data-dir={profile}"],
            stdin=subprocess.PIPE, stdout=subprocess.PIPE)
        self.last_id, self.session = 0, {}
        self.call("Browser.grantPermissions", permissions=["clipboardReadWrite", "clipboardSanitizedWrite"])
        target = self.call("Target.createTarget", url="about:blank")
        self.session = self.call("Target.attachToTarget", flatten=True, **target)
        self.call("Emulation.setFocusEmulationEnabled", enabled=True)

    def call(self, method, **params):
        self.last_id += 1
        command = {"id": self.last_id, "method": method, "params": params, **self.session}
        self.process.stdin.write(json.dumps(command).encode() + b"\0")
        self.process.stdin.flush()
        while True:
            reply = json.loads(bytes(iter(lambda: self.process.stdout.read(1)[0], 0)))
            if reply.get("id") == self.last_id:
                return reply["result"]

    def run(self, script):
        answer = self.call("Runtime.evaluate", expression=script, awaitPromise=True, userGesture=True)
        assert "exceptionDetails" not in answer, answer
        return answer["result"].get("value")

    def expect_text(self, text):
        deadline = time.monotonic() + 20
        while text not in (shown := self.run("document.body?.innerText ?? ''")):
            assert time.monotonic() < deadline, f"the page never said {text!r}. It ends: {shown[-300:]!r}"
            time.sleep(0.1)

    def close(self):
        self.process.stdin.close()
        self.process.wait()


class QuietFiles(http.server.SimpleHTTPRequestHandler):
    def log_message(self, *_):
        pass


def paste_cells(browser, address, opens_dialog_first):
    browser.call("Page.navigate", url=address)
    browser.expect_text("Propose bands")
    if opens_dialog_first:
        browser.run("""document.querySelector("button[aria-label='Paste rolls']").click()""")
        browser.expect_text("Add 0 rolls")
    browser.run(COPY_CELLS)
    browser.call("Input.dispatchKeyEvent", type="keyDown", key="v", commands=["paste"])
    browser.expect_text("Add 2 rolls")


def main():
    program = os.environ.get("CHROME_PATH") or shutil.which("chromium")
    if not program:
        with open(os.environ["SKIP_FILE"], "w") as reason:
            reason.write("Chromium wasn't found.")
        return

    signal.signal(signal.SIGALRM, lambda *_: sys.exit("Chromium stopped answering."))
    signal.alarm(120)
    files = functools.partial(QuietFiles, directory=os.environ["SITE"])
    server = http.server.ThreadingHTTPServer(("127.0.0.1", 0), files)
    threading.Thread(target=server.serve_forever, daemon=True).start()
    address = f"http://127.0.0.1:{server.server_port}/"
    with tempfile.TemporaryDirectory(ignore_cleanup_errors=True) as profile:
        browser = Browser(program, profile)
        try:
            paste_cells(browser, address, opens_dialog_first=False)
            paste_cells(browser, address, opens_dialog_first=True)
        finally:
            browser.close()


main()
