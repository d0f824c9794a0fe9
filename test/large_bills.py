#!/usr/bin/env python3
"""Pastes very large bills into the built page in Chromium, and checks its answers and its speed."""
import http.server, json, os, pathlib, queue, shutil, signal, subprocess, sys, tempfile, threading

# An awkward bill is timed against the first, plain one, so that the machine's speed drops out. The
# worst takes twice as long, and before the search for sums was bounded it took over ten times.
MOST_TIMES_SLOWER = 5
MOST_SECONDS = 5
# Each bill's best time counts, since a busy machine may stall in any one round.
ROUNDS = 3
EXTRAS = 64


def dollars(cents):
    return f"{'-' if cents < 0 else ''}${abs(cents) // 100:,}.{abs(cents) % 100:02}"


def bill(period, lines_of, has_sums=False, unexplained=0, watch=0, phones=12):
    text, total = [f"Billing period {period}"], unexplained + watch
    if watch:
        text += ["Watch 555-010-9999", f"Cloud storage {dollars(watch)}"]
    for phone in range(phones):
        lines, owner = lines_of(phone), f"Kim{phone} Reyes"
        own = sum(cents for _, cents in lines)
        text.append(f"{owner} 555-010-{1000 + phone}")
        text += [f"{label} {dollars(cents)}" for label, cents in lines]
        if has_sums:
            text.append(f"{owner} {dollars(own)}")
        total += own
    return "\n".join(text + [f"Total due {dollars(total)}"])


def case(name, extras, fees=(), warnings=0, credits=(-2700,), tangle=(), misfiled=False, refunds=(),
         **layout):
    """Every phone goes from $45 to $65, and the first gets too little credit for 18 days.

    With no credits, they all do. The bill after that has the refunds, on every phone.
    """
    def changed(phone):
        old_days = [("Unlimited Start Nov 20 - Dec 7", cents) for cents in (credits if phone else tangle)]
        plan = [("Unlimited Plus Nov 20 - Dec 7", 3900), ("Unlimited Plus", 6500)]
        heading = [("One-time charges\nUpgrade fee", 3500)] if misfiled else []
        return [*old_days, *plan, *heading, *extras, *fees]

    usual = [("Unlimited Start", 4500), *extras]
    monthly = 6500 + sum(cents for _, cents in extras)
    phones = layout.get("phones", 12)
    doubled = [f"18 days billed under two plans on Kim{at} Reyes's phone" for at in range(phones)]
    doubled = doubled[:1] if credits else doubled
    forecast = dollars(phones * monthly + layout.get("watch", 0))
    gap = phones * sum(cents for _, cents in refunds) + layout.get("unexplained", 0)
    next_lines = [("Unlimited Plus", 6500), *extras, *refunds]
    parts = [sum(cents for _, cents in changed(phone)) for phone in range(phones)]
    last_part = sum(cents for _, cents in usual)
    bars = [(f"Kim{at} Reyes", part - last_part, part) for at, part in enumerate(parts)]
    bars += [("(555) 010-9999", 0, layout["watch"])] if "watch" in layout else []
    return {
        "name": name,
        "earlier": bill("Nov 8 - Dec 7, 2026", lambda _: usual, **layout),
        "later": bill("Dec 8, 2026 - Jan 7, 2027", changed, **layout),
        "next": bill("Jan 8 - Feb 7, 2027", lambda _: next_lines, **layout),
        "expected": {
            "forecast": [forecast],
            "people": [
                f"{owner} pays {dollars(part)} this month {'+' if rise > 0 else ''}{dollars(rise)}"
                for owner, rise, part in sorted(bars, key=lambda bar: -bar[1])
            ] + ["Not explained by any line not shared, $0.01 this month $0.00"] * ("unexplained" in layout),
            "doubled": doubled,
            "warnings": warnings,
            "gap": [
                f"This bill is {dollars(abs(gap))} {'above' if gap > 0 else 'below'} the forecast of {forecast}."
                if gap else f"This bill is just as forecast, at {forecast}."
            ],
            "followed": doubled,
        },
    }


familiar = [(f"Cloud storage x{at}", 100 + at) for at in range(EXTRAS)]
unfamiliar = [(f"Zing x{at}", 100 + at) for at in range(EXTRAS)]
paged = [(f"1 of 2\n{label}", cents) for label, cents in unfamiliar]
equal = [("Zing", 500)] * EXTRAS
CASES = [
    case("familiar lines", familiar),
    case("unfamiliar lines, and each phone's sum", unfamiliar, has_sums=True),
    case("unfamiliar lines that match no total", unfamiliar, warnings=1, unexplained=1),
    # A count below an unfamiliar line has the bills read twice.
    case("unfamiliar lines, and a page number after each", paged),
    case("lines that all equal one phone's sum", equal, watch=500),
    case("the same, matching no total", equal, warnings=1, watch=500, unexplained=1),
    case("the same, on 100 phones", equal[:8], warnings=1, watch=500, unexplained=1, phones=100),
    case("lines of $0.00 that match no total", [("Zing", 0)] * EXTRAS, warnings=1, unexplained=1),
    case("hundreds of new fees", [], fees=[(f"Roaming x{at}", 100 + at) for at in range(EXTRAS)]),
    case("a fee that's dated for a century", familiar, fees=[("Setup 1/1/2000 - 12/31/2099", 500)]),
    case("monthly lines below a fee", familiar, misfiled=True),
    case("credits in 54 pieces", [], credits=[-50] * 54),
    # No sharing cancels every copy, so the search runs to its bound on each day.
    case("credits to share among copies", [], tangle=[*range(2000, 2064), *range(-900, -964, -1)]),
    case("12 follow-ups, paid in 54 pieces", [], credits=[], refunds=[("Unlimited Start Nov 20 - Dec 7", -40)] * 54),
    case("12 follow-ups, and hundreds of credits", [], credits=[],
         refunds=[(f"Courtesy credit x{at}", -10 - at) for at in range(EXTRAS)]),
    case("100 follow-ups, and 100 credits", [], credits=[], refunds=[("Courtesy credit", -500)], phones=100),
]
PLAIN, *AWKWARD = CASES

# This runs beside the page, in the same origin, and reports each case as it ends.
DRIVER = """<!doctype html><body><script type="module">
const pause = () => new Promise(resolve => setTimeout(resolve));
const report = body => fetch("/report", { method: "POST", body: JSON.stringify(body) });
try {
  for (const bills of await (await fetch("/cases")).json()) {
    localStorage.clear();
    const frame = Object.assign(document.createElement("iframe"), { src: "/" });
    document.body.append(frame);
    const all = selector => [...frame.contentDocument.querySelectorAll(selector)];
    const texts = selector => all(selector).map(element => element.textContent.trim());
    while (all("textarea").length < 2) await pause();

    const seconds = {}, found = {};
    async function timed(step, act, selector) {
      const start = performance.now();
      act();
      do await pause(); while (all(selector).length == 0);
      seconds[step] = Math.max(seconds[step] ?? 0, (performance.now() - start) / 1000);
    }
    const paste = (side, which) => timed(`pasting the ${which} bill`, () => {
      const [box] = all(`.pane-${side} textarea`);
      box.value = bills[which];
      box.dispatchEvent(new Event("input", { bubbles: true }));
    }, `.pane-${side} .tally`);
    for (const side of ["earlier", "later"]) await paste(side, side);
    const tab = title => all("[role=tab]").find(it => it.textContent.includes(title));
    const open = (title, selector) => timed(title, () => tab(title).click(), selector);
    await open("What changed", ".likely");
    Object.assign(found, { forecast: texts(".likely dd"), warnings: all(".caution").length });
    const flip = selector => timed("By person", () => all(".by-person input")[0].click(), selector);
    await flip(".person");
    const figures = texts(".person .figure");
    found.people = texts(".person .name").map((name, at) => `${name} ${figures[at]}`);
    await flip("button.step");
    await open("Side by side", "main table");
    await open("Next bill", ".receipt");
    await open("To raise", ".questions");
    found.doubled = texts(".questions h2");

    await open("Bills", ".move-on");
    await timed("moving on", () => all(".move-on button")[0].click(), ".onward button:disabled");
    await paste("later", "next");
    await open("What changed", ".gap");
    found.gap = texts(".gap h2");
    await open("Next bill", ".still-owed");
    await open("To raise", ".follow-up");
    found.followed = texts(".questions h2");
    const [offer] = all(".offer button");
    if (offer) await timed("paying", () => offer.click(), ".paid button");
    frame.remove();
    await report({ seconds, found });
  }
} catch (error) {
  await report({ seconds: {}, found: String(error) });
}
</script>"""

reports = queue.Queue()


class Site(http.server.SimpleHTTPRequestHandler):
    def __init__(self, *args):
        super().__init__(*args, directory=os.environ["SITE"])

    def reply(self, text, kind="text/plain"):
        self.send_response(200)
        self.send_header("content-type", kind)
        self.end_headers()
        self.wfile.write(text.encode())

    def do_GET(self):
        if self.path == "/driver":
            self.reply(DRIVER, "text/html")
        elif self.path == "/cases":
            self.reply(json.dumps([PLAIN] * ROUNDS + AWKWARD * ROUNDS))
        else:
            super().do_GET()

    def do_POST(self):
        reports.put(json.loads(self.rfile.read(int(self.headers["content-length"]))))
        self.reply("")

    def log_message(self, *_):
        pass


def slowest_step(bills):
    try:
        report = reports.get(timeout=60)
    except queue.Empty:
        sys.exit(f"{bills['name']}: the page gave no answer in a minute")
    if report["found"] != bills["expected"]:
        sys.exit(f"{bills['name']}: expected {bills['expected']}, and found {report['found']}")
    return max(report["seconds"].values())


def check():
    plain = min(slowest_step(PLAIN) for _ in range(ROUNDS))
    limit = min(MOST_SECONDS, plain * MOST_TIMES_SLOWER)
    rounds = []
    for _ in range(ROUNDS):
        rounds.append([slowest_step(bills) for bills in AWKWARD])
        times = [plain] + [min(tries) for tries in zip(*rounds)]
        # Another round could only lower the best times.
        if max(times) <= limit:
            break
    for bills, seconds in zip(CASES, times):
        print(f"{seconds:.2f} s  {bills['name']}", flush=True)
    if max(times) > limit:
        sys.exit(f"The limit for any one step is {limit:.2f} s.")


def main():
    names = [os.environ.get("CHROME_PATH", "chromium"), "chromium-browser", "google-chrome"]
    chromium = next(filter(None, map(shutil.which, names)), None)
    if chromium is None:
        pathlib.Path(os.environ["SKIP_FILE"]).write_text("This needs Chromium.")
        return

    server = http.server.ThreadingHTTPServer(("127.0.0.1", 0), Site)
    threading.Thread(target=server.serve_forever, daemon=True).start()
    with tempfile.TemporaryDirectory(ignore_cleanup_errors=True) as profile:
        # Chromium won't start as root with its sandbox. It opens nothing but this project's page.
        flags = ["--no-sandbox"] if os.geteuid() == 0 else []
        flags += ["--headless", "--disable-background-networking", "--remote-debugging-port=0"]
        address = f"http://127.0.0.1:{server.server_port}/driver"
        browser = subprocess.Popen(
            [chromium, *flags, f"--user-data-dir={profile}", address],
            stdout=subprocess.DEVNULL, stderr=subprocess.DEVNULL, start_new_session=True,
        )
        try:
            check()
        finally:
            os.killpg(browser.pid, signal.SIGKILL)
            browser.wait()


main()
