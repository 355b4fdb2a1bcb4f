#!/usr/bin/env python3
"""Runs the built page in Chromium, to see its request reach navigator.storage.persist().

The page's own tests put a fake in the place of that call, so only this covers the call itself, and
browsers in which it fails or is missing.
"""
import http.server, json, os, pathlib, queue, shutil, signal, subprocess, tempfile, threading

site = pathlib.Path(os.environ["SITE"])
chromium = os.environ.get("CHROME_PATH") or shutil.which("chromium") or shutil.which("chrome")
reports = queue.Queue()

# Stands in for navigator.storage, adds a kicker, logs a goal, and reports what happened.
visitor = """
let asked = 0
const answers = { refuses: async () => false, throws: async () => { throw new TypeError("no") } }
const answer = answers[new URLSearchParams(location.search).get("browser")]
const storage = answer && { persist() { asked += 1; return answer() } }
Object.defineProperty(navigator, "storage", { value: storage })

const pause = () => new Promise(done => setTimeout(done, 300))
async function find(selector, text = "") {
  for (;;) {
    await pause()
    const found = [...document.querySelectorAll(selector)].find(it => it.textContent.includes(text))
    if (found) return found
  }
}

async function visit() {
  const start = await find("button", "Start your own"), askedInSample = asked
  start.click()
  const name = await find("dialog input")
  name.value = "Jo"
  name.dispatchEvent(new InputEvent("input", { bubbles: true }))
  ;(await find("dialog button", "Save")).click()
  await find(".scoreboard h2", "Jo")
  for (const _ of [1, 2]) {
    (await find("#pad")).dispatchEvent(new KeyboardEvent("keydown", { key: "Enter", bubbles: true }))
  }

  await find(".total dd", "6")
  const hasError = document.body.innerText.includes("went wrong")
  fetch("/report", { method: "POST", body: JSON.stringify({ askedInSample, asked, hasError }) })
}

visit()
"""


class Handler(http.server.SimpleHTTPRequestHandler):
    def __init__(self, *args):
        super().__init__(*args, directory=site)

    def do_GET(self):
        if self.path == "/visitor.js":
            self.reply("text/javascript", visitor)
        elif self.path.startswith("/?"):
            page = (site / "index.html").read_text()
            self.reply("text/html", page.replace("<head>", '<head><script src="/visitor.js"></script>'))
        else:
            super().do_GET()

    def do_POST(self):
        reports.put(json.loads(self.rfile.read(int(self.headers["Content-Length"]))))
        self.reply("text/plain", "")

    def reply(self, kind, text):
        self.send_response(200)
        self.send_header("Content-Type", f"{kind}; charset=utf-8")
        self.end_headers()
        self.wfile.write(text.encode())

    def log_message(self, *_):
        pass


server = http.server.ThreadingHTTPServer(("127.0.0.1", 0), Handler)
threading.Thread(target=server.serve_forever, daemon=True).start()

for browser, asked in [("refuses", 1), ("throws", 1), ("lacks_it", 0)]:
    with tempfile.TemporaryDirectory(ignore_cleanup_errors=True) as profile:
        address = f"http://127.0.0.1:{server.server_port}/?browser={browser}"
        process = subprocess.Popen(
            [chromium, "--headless", "--no-sandbox", "--disable-background-networking",
             f"--user-data-dir={profile}", address],
            stderr=subprocess.DEVNULL,
            start_new_session=True,
        )
        try:
            report = reports.get(timeout=90)
        finally:
            os.killpg(process.pid, signal.SIGKILL)
            process.wait()

    assert report == {"askedInSample": 0, "asked": asked, "hasError": False}, (browser, report)
