#!/usr/bin/env node
// Each drawing has to fill the room that shapes.stet gives it, and stay inside. A page test can't
// tell, since a bounding box leaves out the pen. So this paints the built page's own symbols in
// Chromium, with their clipping off, and finds where the paint ends.
import { spawn } from "node:child_process";
import { once } from "node:events";
import { existsSync } from "node:fs";
import { mkdtemp, readFile, rm, writeFile } from "node:fs/promises";
import { createServer } from "node:http";
import { tmpdir } from "node:os";
import { delimiter, extname, join } from "node:path";
import { json } from "node:stream/consumers";

// A drawing's longest side is painted 1,000 pixels long, so a pixel is 0.1% of it.
const pixelsPerUnit = 10;
const mostShort = 5;
const mostOver = 1;

// This runs in the browser. It gives the pixels between each drawing's paint and each edge of its
// room, which are negative where the paint is outside.
async function measureDrawings(frame, scale) {
  const symbols = () => frame.contentDocument.querySelectorAll("symbol[id^='shape-']");
  while (symbols().length === 0) await new Promise(resume => setTimeout(resume, 50));

  async function paint(symbol, margin, side) {
    // A picture can't see the page's style sheets, so each part takes its styles with it.
    const drawing = symbol.cloneNode(true);
    const originals = symbol.querySelectorAll("*");
    drawing.querySelectorAll("*").forEach((part, i) => {
      const style = getComputedStyle(originals[i]);
      for (const name of style) {
        if (/^(fill|stroke|opacity|display|visibility)/.test(name)) {
          part.style.setProperty(name, style.getPropertyValue(name));
        }
      }
    });

    const parts = [...symbol.parentNode.querySelectorAll("radialGradient"), ...drawing.children];
    const markup = parts.map(part => new XMLSerializer().serializeToString(part)).join("");
    const picture = new Image();
    picture.src = "data:image/svg+xml," + encodeURIComponent(
      `<svg xmlns="${symbol.namespaceURI}" width="${side}" height="${side}">
        <g transform="translate(${margin} ${margin}) scale(${scale})">${markup}</g>
      </svg>`,
    );
    await picture.decode();
    const pen = new OffscreenCanvas(side, side).getContext("2d", { willReadFrequently: true });
    pen.drawImage(picture, 0, 0);
    return pen.getImageData(0, 0, side, side).data;
  }

  const found = {};
  for (const symbol of symbols()) {
    const [margin, side] = [50 * scale, 200 * scale];
    const [width, height] = ["width", "height"].map(name => scale * symbol.viewBox.baseVal[name]);
    const pixels = await paint(symbol, margin, side);
    const gaps = { left: side, top: side, right: side, bottom: side };
    for (let at = 0; at < side * side; at++) {
      if (pixels[4 * at + 3] === 0) continue;
      const [x, y] = [(at % side) - margin, Math.floor(at / side) - margin];
      gaps.left = Math.min(gaps.left, x);
      gaps.top = Math.min(gaps.top, y);
      gaps.right = Math.min(gaps.right, width - 1 - x);
      gaps.bottom = Math.min(gaps.bottom, height - 1 - y);
    }

    found[symbol.id] = gaps;
  }

  return found;
}

const measuringPage = `<!doctype html>
  <iframe src="/index.html" width="1280" height="800"></iframe>
  <script type="module">
    const report = await (${measureDrawings})(document.querySelector("iframe"), ${pixelsPerUnit})
      .then(drawings => ({ drawings }), error => ({ error: String(error) }));
    fetch("/report", { method: "POST", body: JSON.stringify(report) });
  </script>`;

const types = { ".html": "text/html", ".js": "text/javascript", ".css": "text/css" };

const server = createServer(async (request, response) => {
  if (request.url === "/report") {
    server.emit("report", await json(request));
    return response.end();
  }

  const body = request.url === "/measure.html"
    ? measuringPage
    : await readFile(join(process.env.SITE, join("/", request.url))).catch(() => null);
  response.writeHead(body ? 200 : 404, { "content-type": types[extname(request.url)] ?? "" });
  response.end(body);
});

function findChromium() {
  const onPath = process.env.PATH.split(delimiter).flatMap(
    folder => ["chromium", "chromium-browser", "google-chrome"].map(name => join(folder, name)),
  );
  const found = process.env.CHROME || process.env.CHROME_PATH || onPath.find(existsSync);
  if (!found) throw new Error("this needs Chromium, on PATH or in CHROME_PATH");
  return found;
}

// As in the page's tests, Chromium keeps its sandbox unless the machine's setting says otherwise.
const sandbox = process.env.STET_NO_BROWSER_SANDBOX === "1" ? ["--no-sandbox"] : [];
if (sandbox.length === 0 && process.getuid?.() === 0) {
  await writeFile(process.env.SKIP_FILE, "as root, Chromium needs STET_NO_BROWSER_SANDBOX=1");
  process.exit();
}

async function measureInChromium() {
  await once(server.listen(0, "127.0.0.1"), "listening");
  const profile = await mkdtemp(join(tmpdir(), "drawings-"));
  const browser = spawn(findChromium(), [
    "--headless", ...sandbox, "--disable-gpu", "--disable-background-networking",
    `--user-data-dir=${profile}`, `http://127.0.0.1:${server.address().port}/measure.html`,
  ], { stdio: "ignore" });
  const closed = once(browser, "close");
  try {
    const [report] = await Promise.race([
      once(server, "report", { signal: AbortSignal.timeout(120_000) }),
      closed.then(() => [{ error: "Chromium stopped before it had measured anything" }]),
    ]);
    if (report.error) throw new Error(report.error);
    return Object.entries(report.drawings);
  } finally {
    browser.kill();
    await closed;
    server.close();
    await rm(profile, { recursive: true, force: true, maxRetries: 10 });
  }
}

const drawings = await measureInChromium();
for (const [name, gaps] of drawings) {
  for (const [edge, gap] of Object.entries(gaps)) {
    if (-mostOver <= gap && gap <= mostShort) continue;
    const fault = gap < 0 ? "is cut off at" : "falls short of";
    console.log(`${name} ${fault} its ${edge} edge, by ${Math.abs(gap) / pixelsPerUnit}%`);
    process.exitCode = 1;
  }
}

console.log(`Measured ${drawings.length} drawings.`);
