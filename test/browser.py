"""Has Chromium draw a page, for the scripts beside it."""
import json
import os
import re
import shutil
import subprocess
import sys
from base64 import b64encode
from pathlib import Path

CHROMIUM = shutil.which("chromium") or shutil.which("chromium-browser")

# Every script that's given to `ask_chromium` can call these.
CANVAS = """
function drawn(image, width, height) {
  const context = new OffscreenCanvas(width, height).getContext("2d", { willReadFrequently: true });
  context.drawImage(image, 0, 0, width, height);
  return context;
}
const pixelsOf = (image, ...size) => drawn(image, ...size).getImageData(0, 0, ...size).data;
"""


def skip_without_chromium():
    if not CHROMIUM:
        Path(os.environ["SKIP_FILE"]).write_text("Chromium isn't installed")
        sys.exit()


def ask_chromium(script, body):
    """Runs the script on a page with this body, and returns the JSON that it leaves there."""
    page = Path("page.html").resolve()
    head = f"<meta charset='utf-8'><script>{CANVAS}{script}</script>"
    page.write_text(f"{head}<body>{body}</body>", "utf-8")

    # Chromium's sandbox can't start as root, and the page holds only this program's own sheets.
    flags = ["--headless", "--no-sandbox", "--user-data-dir=profile", "--dump-dom"]
    shown = subprocess.run(
        [CHROMIUM, *flags, page.as_uri()], check=True, capture_output=True, timeout=300
    )
    return json.loads(re.search(r"<body>(.*)</body>", shown.stdout.decode())[1])


def image(svg):
    return f"<img src='data:image/svg+xml;base64,{b64encode(svg).decode()}'>"
